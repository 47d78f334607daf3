// Where the browser keeps the plan, and how to get at one that can't be read.
import storage
import ./rules/plan { Plan }
import ./rules/starters

// `on.outside_change` means that another tab has saved a plan.
pub helper plan_store(on.outside_change) {
  // Earlier versions of the page saved here. That plan is shown until the first change.
  live earlier = storage.slot("plan", starters.example_plan())

  // A killed browser can lose a minute of saves in any area but :unsent.
  live latest =
    storage.slot("plan", @earlier.value, area: :unsent, on.outside_change: on.outside_change())

  pub live plan = @latest.value

  pub live is_unreadable =
    @latest.is_unreadable or (@latest.found is none and @earlier.is_unreadable)

  // Catches up with any save of another tab's that this one hasn't heard of.
  pub fn read_again() { @latest.read_again() }

  pub fn change(make_change: pure fn(edit Plan)) { @latest.change(make_change) }

  pub fn set(plan: Plan) { @latest.set(plan) }

  // The text that `is_unreadable` is about. Returns none if it has gone from the browser since.
  pub fn unreadable_text() -> Text? {
    if not @latest.is_unreadable { return Storage.get(:local, "plan") }

    // If another tab has saved over it meanwhile, that tab's slot has set it aside.
    @latest.read_again()
    Storage.get(:unsent, if @latest.is_unreadable { "plan" } else { "plan.unread" })
  }
}
