// What the page's tables share.
import fields
import extra/data_table { Column, Query }

// A table is printed whole, so it has just one page.
pub const whole_table = Query { page_size: 100_000 }

// A row that points into a list of the view's own, from which its cells are drawn.
pub data Position { at: Int }
pub Position is fields.Fields

pub fn positions(count: Size) -> List<Position> { List.filled_by(count, at => Position { at }) }

pub fn text_column(field: Str, label: Str, cell_class: HtmlName? = none) -> Column {
  data_table.column(field, label, cell_class: cell_class, has_data: false)
}

pub fn number_column(
  field: Str,
  label: Str,
  hidden: Bool = false,
  cell_class: HtmlName? = none,
) -> Column {
  data_table.column(
    field,
    label,
    hidden: hidden,
    numeric: true,
    cell_class: cell_class,
    has_data: false,
  )
}
