// The prices and working speeds that turn an order into money and hours. Prices exclude GST.
import ./area { Percent }
import ./species { Price }

pub type Minutes = Int where 0 <= it <= 120, "must be a whole number from 0 to 120"
pub type Litres = Int where 0 <= it <= 500, "must be a whole number from 0 to 500"
pub type CrewSize = Int where 1 <= it <= 1000, "must be a whole number from 1 to 1,000"
pub type DayLength = Int where 1 <= it <= 12, "must be a whole number from 1 to 12"

pub data Rates {
  guard_price: Price = 1.60,
  mulch_litres: Litres = 10,
  mulch_price_per_cubic_metre: Price = 55.00,
  delivery_price: Price = 120.00,
  contingency_percent: Percent = 5,
  adds_gst: Bool = true,
  planting_minutes: Minutes = 6,
  guard_minutes: Minutes = 2,
  mulch_minutes: Minutes = 2,
  weeding_minutes: Minutes = 3,
  crew_size: CrewSize = 15,
  day_hours: DayLength = 4,
  hour_value: Price = 28.00,
}
