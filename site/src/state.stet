// The plan that's open, which is saved in the browser.
import storage
import ./rules/plan { Plan }
import ./rules/starters

live store = storage.slot("plan", starters.example_plan())

pub live plan = @store.value
pub live order = @plan.order()

pub fn change(make_change: pure fn(edit Plan)) { @store.change(make_change) }
