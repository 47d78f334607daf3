// Starting, naming, saving and opening whole plans.
import browser
import icons { Icon }
import json
import unicode
import uploads
import widgets/dialog
import widgets/menus
import ../rules/plan { Plan }
import ../rules/starters
import ../screens
import ../state

type Question = name_for_new | new_name(old_name: Text) | file_to_open | example

var question: Question? = none

pub fn ask_for_new_plan() { @question = :name_for_new }

pub fn ask_for_name() { @question = :new_name(state.plan.name) }

fn replace_with(next: Plan) {
  if not state.replace(next) { return }
  @question = none
  screens.show(:site)
}

// If the plan has lost its old name, another tab may have opened a different one.
fn rename(old_name: Str, name: Text) {
  if state.plan.name != old_name {
    state.say_turned_down()
    @question = none
  } else if state.change(plan => plan.name = copy name) {
    @question = none
  }
}

fn save_to_file() {
  Files.download(File([json.encode(state.plan)], "{state.plan.name}.json"))
}

pub view PlanMenu() {
  <menus.Menu class="ghost">
    view label() { "Plan" <Icon name={icons.chevron_down}/> }
    <menus.MenuItem on.click={ask_for_new_plan()}>"New plan…"</menus.MenuItem>
    <menus.MenuItem on.click={save_to_file()}>"Save to a file"</menus.MenuItem>
    <menus.MenuItem on.click={@question = :file_to_open}>"Open a file…"</menus.MenuItem>
    <menus.MenuItem on.click={@question = :example}>"Open the example…"</menus.MenuItem>
  </menus.Menu>
}

pub view PlanDialogs() {
  asked = @question else return

  match asked {
    :name_for_new => <NewPlanDialog/>
    :new_name(old_name) => <NameDialog
      title="Rename the plan"
      first_name={old_name}
      button="Rename"
      on.name={rename(old_name, value)}
    />
    :file_to_open => <OpenDialog/>
    :example => <ExampleDialog/>
  }
}

view ReplaceWarning() {
  <p class="muted">
    "This browser keeps one plan at a time. To keep “{state.plan.name}”, "
    <button type="button" class="link" on.click={save_to_file()}>"save it to a file"</button>
    " first."
  </p>
}

view NameDialog(title: Str, first_name: Str, button: Str, on.name: Text, children: view()) {
  var name: Text = first_name

  <dialog.Dialog aria-label={title} on.close={@question = none}>
    <form on.submit={on.name(unicode.trim(@name))}>
      <h2>{title}</h2>
      <label>"Site or project name" <input value={edit @name}/></label>
      children()
      <footer>
        <button type="button" on.click={@question = none}>"Cancel"</button>
        <button class="primary" disabled={unicode.trim(@name).is_empty()}>{button}</button>
      </footer>
    </form>
  </dialog.Dialog>
}

view NewPlanDialog() {
  var keeps_figures = true

  fn start(name: Str) {
    replace_with(if @keeps_figures { state.plan.next(name) } else { starters.empty_plan(name) })
  }

  <NameDialog title="New plan" first_name="" button="Start" on.name={start(value)}>
    <label><input type="checkbox" checked={edit @keeps_figures}/>"Keep my species and rates"</label>
    <ReplaceWarning/>
  </NameDialog>
}

view ExampleDialog() {
  <dialog.Dialog aria-label="Open the example" on.close={@question = none}>
    <form on.submit={replace_with(starters.example_plan())}>
      <h2>"Open the example"</h2>
      <ReplaceWarning/>
      <footer>
        <button type="button" on.click={@question = none}>"Cancel"</button>
        <button class="primary">"Open"</button>
      </footer>
    </form>
  </dialog.Dialog>
}

view OpenDialog() {
  var is_refused = false

  action open(file: File) {
    restart if running

    text = await Files.read_text(file)
    if json.try_decode<Plan>(text else "") is some(plan) {
      replace_with(plan)
    } else {
      @is_refused = true
    }
  }

  <dialog.Dialog aria-label="Open a plan" on.close={@question = none}>
    <div class="stack">
      <h2>"Open a plan"</h2>
      <uploads.DropZone class="empty" on.files={for file in value { open(file) }}>
        <p>"Drop a saved plan here."</p>
        <uploads.FileButton
          accept=".json"
          multiple={false}
          on.files={for file in value { open(file) }}
        >
          "Choose a file"
        </uploads.FileButton>
      </uploads.DropZone>
      if @is_refused {
        <p class="alert danger" role="alert">
          "That isn't a saved plan, or it's damaged. Yours hasn't changed."
        </p>
      }
      <ReplaceWarning/>
      <div class="row"><button class="end" on.click={@question = none}>"Cancel"</button></div>
    </div>
  </dialog.Dialog>
}
