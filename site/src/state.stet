// The plan that's open, the edits that are made to it, and their history for Undo.
import extra/undo { History }
import widgets/toasts
import ./plan_store { plan_store }
import ./refusals
import ./rules/area { Area }
import ./rules/plan { Plan }
import ./rules/planted_years
import ./rules/species { Species }
import ./rules/starters
import ./rules/tally

// What one press of Undo takes back.
data Step { before: Plan, after: Plan }

type StepKind = ordinary | removal(sentence: Text) | replacement | taking_back

// What's said when a step ends. Each of these notices has a button that brings the old plan back.
fn notice_for(kind: StepKind, step: Step) -> Text? {
  match kind {
    :ordinary => planted_year_notice(step)
    :removal(sentence) => sentence + (planted_year_notice(step).map(it => " {it}") else "")
    :replacement => "Closed “{step.before.name}”."
    :taking_back => none
  }
}

fn planted_year_notice(step: Step) -> Text? {
  year = try planted_years.earliest_changed(step.before, step.after)
  "That changes year {year.number}, which has been planted."
}

var history = History<Plan>.new(max_steps: 200)

// What a slider's drag has changed so far. It joins the history when the drag ends.
var dragged: Step? = none

live store = plan_store(on.outside_change: forget_history())

pub live plan = @store.plan
pub live order = @plan.order()
pub live counted = tally.counted(@order, @plan.areas)
pub live is_example = @plan.name == starters.example_plan().name
pub live is_unreadable = @store.is_unreadable
pub live can_undo = @history.can_undo() or @dragged is not none
pub live can_redo = @history.can_redo() and @dragged is none

pub fn unreadable_text() -> Text? { @store.unreadable_text() }

// Like the other edits, this returns false if it's turned down, as `save` explains.
pub fn change(make_change: pure fn(edit Plan)) -> ignorable Bool {
  make_step(:ordinary, make_change)
}

pub fn change_area(id: Int, make_change: pure fn(edit Area)) {
  change(plan => plan.change_area(id, make_change))
}

pub fn change_species(id: Int, make_change: pure fn(edit Species)) -> ignorable Bool {
  change(plan => plan.change_species(id, make_change))
}

// Makes an edit that throws work away. `sentence` says what has gone.
pub fn remove(sentence: Str, make_change: pure fn(edit Plan)) -> ignorable Bool {
  make_step(:removal(sentence), make_change)
}

pub fn replace(next: Plan) -> Bool { make_step(:replacement, plan => plan = copy next) }

// Makes a change that shares its step with the others before `end_drag`.
pub fn drag(make_change: pure fn(edit Plan)) {
  latest = save(make_change) else return
  step = Step { before: @dragged?.before else latest.before, after: latest.after }
  @dragged = if step.before == step.after { none } else { step }
}

pub fn end_drag() { end_drag_as(:ordinary) }

// Puts the plan back as it was before the drag, which then leaves no step.
pub fn abandon_drag() {
  step = copy (@dragged else return)
  drag(plan => plan = copy step.before)
}

pub fn undo() {
  // A drag that's undone before it ends has changed nothing.
  end_drag_as(:taking_back)
  move_through_history((history, plan) => history.undo(edit plan))
}

pub fn redo() {
  end_drag()
  move_through_history((history, plan) => history.redo(edit plan))
}

// This makes no step, so it gives no notice.
fn move_through_history(move: pure fn(edit History<Plan>, edit Plan) -> Bool) {
  @store.read_again()
  var shown = copy @plan
  if move(edit @history, edit shown) { @store.set(shown) }
}

// Undo would erase what another tab has just saved, so that tab's change clears the history.
fn forget_history() {
  end_drag()
  @history.clear()
}

fn make_step(kind: StepKind, make_change: pure fn(edit Plan)) -> ignorable Bool {
  end_drag()
  step = save(make_change) else return false
  if step.before != step.after { record(kind, step) }
  true
}

fn end_drag_as(kind: StepKind) {
  if @dragged.take() is some(step) { record(kind, step) }
}

fn record(kind: StepKind, step: Step) {
  @history.record(step.before)
  if notice_for(kind, step) is some(notice) { offer_to_restore(notice, step) }
}

// A change is turned down if this tab has missed another's save, since the ids on screen may now
// belong to something else. It then returns none.
fn save(make_change: pure fn(edit Plan)) -> Step? {
  before = copy @plan
  @store.read_again()
  if @plan != before {
    say_turned_down()
    return none
  }

  @store.change(make_change)
  Step { before, after: @plan }
}

pub fn say_turned_down() {
  refusals.show("Another tab has changed the plan, so that wasn't done.")
}

// Restoring is a step of its own, since the history's latest step may be something else by then.
action offer_to_restore(notice: Text, step: Step) {
  restart if running

  if not await toasts.show_with_button(notice, "Bring it back") { return }
  @store.read_again()
  if @plan == step.after {
    make_step(:taking_back, plan => plan = copy step.before)
  } else {
    toasts.show("The plan has changed since then. Use Undo to step back.")
  }
}
