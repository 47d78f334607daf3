// The plan that's open, which is saved in the browser, and its history for Undo.
import storage
import extra/undo { History }
import widgets/toasts
import ./rules/area { Area }
import ./rules/plan { Plan }
import ./rules/planted
import ./rules/species { Species }
import ./rules/starters
import ./rules/tally

var history = History<Plan>.new(max_steps: 200)

data Step { before: Plan, after: Plan }

// A step that's still going on, as a slider's drag does. It joins the history when it ends.
var unfinished: Step? = none

// Earlier versions of the page saved here. That plan is shown until the first change.
live earlier = storage.slot("plan", starters.example_plan())

// A killed browser can lose a minute of saves in any area but :unsent.
// Undo would erase what another tab has just saved, so that tab's change clears the history.
live store =
  storage.slot("plan", @earlier.value, area: :unsent, on.outside_change: forget_history())

pub live plan = @store.value
pub live order = @plan.order()
pub live counted = tally.counted(@order, @plan.areas)
pub live is_example = @plan.name == starters.example_plan().name
pub live is_unreadable = @store.is_unreadable or (@store.found is none and @earlier.is_unreadable)
pub live can_undo = @history.can_undo() or @unfinished is not none
pub live can_redo = @history.can_redo() and @unfinished is none

// The text that `is_unreadable` is about. Returns none if it has gone from the browser since.
pub fn unreadable_text() -> Text? {
  if not @store.is_unreadable { return Storage.get(:local, "plan") }

  // If another tab has saved over it meanwhile, that tab's slot has set it aside.
  @store.read_again()
  Storage.get(:unsent, if @store.is_unreadable { "plan" } else { "plan.unread" })
}

fn forget_history() {
  stop_sliding()
  @history.clear()
}

// Makes an edit as one step of the history. Returns false if it's turned down, as in `slide`.
pub fn change(make_change: pure fn(edit Plan)) -> ignorable Bool {
  stop_sliding()
  is_made = slide(make_change)
  stop_sliding()
  is_made
}

// Makes an edit that throws work away, and offers to take it back.
pub fn discard(notice: Str, make_change: pure fn(edit Plan)) -> ignorable Bool {
  stop_sliding()
  is_made = slide(make_change)
  if finish_step() is some(step) {
    warning = planted_year_warning(step).map(it => " {it}") else ""
    offer_to_restore("{notice}{warning}", step)
  }

  is_made
}

// Opens another plan, and offers to bring this one back.
pub fn replace(next: Plan) -> Bool {
  notice = "Closed “{@plan.name}”."
  stop_sliding()
  is_made = slide(plan => plan = copy next)
  if finish_step() is some(step) { offer_to_restore(notice, step) }
  is_made
}

pub fn change_area(id: Int, make_change: pure fn(edit Area)) {
  change(plan => plan.change_area(id, make_change))
}

pub fn change_species(id: Int, make_change: pure fn(edit Species)) -> ignorable Bool {
  change(plan => plan.change_species(id, make_change))
}

// Makes a change that shares its step with the others before `stop_sliding`. It's turned down if
// this tab has missed another's save, since the ids on screen may now belong to something else.
pub fn slide(make_change: pure fn(edit Plan)) -> ignorable Bool {
  before = copy @plan
  @store.read_again()
  if @plan != before {
    say_turned_down()
    return false
  }

  @store.change(make_change)
  step = Step { before: @unfinished?.before else before, after: @plan }
  @unfinished = if step.before == step.after { none } else { step }
  true
}

pub fn say_turned_down() {
  toasts.show("Another tab has changed the plan, so that wasn't done.", kind: :error, duration: 8s)
}

// Ends the step, and says so if it has changed a year that's been planted.
pub fn stop_sliding() {
  step = finish_step() else return
  if planted_year_warning(step) is some(warning) { offer_to_restore(warning, step) }
}

// Ends the step with no notice. Returns none if nothing was changed.
fn finish_step() -> ignorable Step? {
  step = try @unfinished.take()
  @history.record(step.before)
  step
}

// Puts the plan back as it was before the drag, and leaves the history alone.
pub fn abandon_slide() {
  step = copy (@unfinished else return)
  slide(plan => plan = copy step.before)
}

fn planted_year_warning(step: Step) -> Text? {
  year = try planted.changed_year(step.before, step.after)
  "That changes year {year.number}, which has been planted."
}

// Restoring is a step of its own, since the history's latest step may be something else by then.
action offer_to_restore(notice: Text, step: Step) {
  restart if running

  if not await toasts.show_with_button(notice, "Bring it back") { return }
  @store.read_again()
  if @plan == step.after {
    stop_sliding()
    slide(it => it = copy step.before)
    finish_step()
  } else {
    toasts.show("The plan has changed since then. Use Undo to step back.")
  }
}

pub fn undo() { travel(is_back: true) }

pub fn redo() { travel(is_back: false) }

fn travel(is_back: Bool) {
  // A drag that's undone before it ends has changed nothing.
  if is_back { finish_step() } else { stop_sliding() }
  @store.read_again()
  var shown = copy @plan
  has_moved = if is_back { @history.undo(edit shown) } else { @history.redo(edit shown) }
  if has_moved { @store.set(shown) }
}
