// Which part of the plan is showing. The first four are filled in, and the rest are handed over.

pub table Screen | label: Str {
  site           | "Site"
  species        | "Species"
  rates          | "Rates"
  losses         | "Losses"
  nursery        | "Nursery order"
  drop_off       | "Drop-off lists"
  budget         | "Budget"
}

pub var current = Screen.site

pub fn show(screen: Screen) {
  @current = screen
  Window.scroll_to("bar")
}
