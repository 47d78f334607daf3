import icons { Icon }
import widgets/shortcuts
import widgets/tabs
import widgets/toasts
import widgets/tooltips
import ./screens { Screen }
import ./state
import ./views/budget_sheet { BudgetSheet }
import ./views/catalogue { Catalogue }
import ./views/drop_off { DropOff }
import ./views/losses_sheet { LossesSheet }
import ./views/nursery_sheet { NurserySheet }
import ./views/plan_menu { PlanDialogs, PlanMenu }
import ./views/rates_form { RatesForm }
import ./views/site { Site }
import ./views/summary { Summary }
import ./views/warnings { TopWarnings }

type Command = undo | redo

const commands = [
  shortcuts.Command { id: Command.undo, label: "Undo", keys: "mod+z" },
  shortcuts.Command { id: Command.redo, label: "Redo", keys: "mod+shift+z" },
]

var listener = shortcuts.Listener()

// One year's order is printed for the nursery, which isn't shown the funder's figures.
live is_for_nursery = screens.current == :nursery and nursery_sheet.chosen_year is not none

fn press(key: KeyEvent) {
  command = @listener.press(key, commands) else return
  match command {
    :undo => state.undo()
    :redo => state.redo()
  }
}

view Page() {
  <div on.keydown={press(event)}>
    <Bar/>
    <main>
      <div class="top">
        <Summary prints_figures={not @is_for_nursery}/>
        <tabs.Tabs
          id="screens"
          class="screen-only"
          aria-label="Parts of the plan"
          items={Screen.all}
          selected={screens.current}
          on.select={screens.show(value)}
        >
          view label(item) { {item.label} }
        </tabs.Tabs>
        // A warning can come or go as a field is left, which mustn't move a tab in mid-click.
        <TopWarnings/>
      </div>
      <tabs.Panel id="screens" class="panel">
        match screens.current {
          :site => <Site/>
          :species => <Catalogue/>
          :rates => <RatesForm/>
          :losses => <LossesSheet/>
          :nursery => <NurserySheet/>
          :drop_off => <DropOff/>
          :budget => <BudgetSheet/>
        }
      </tabs.Panel>
    </main>
    <PlanDialogs/>
    <toasts.ToastList/>
    <tooltips.Tooltips/>
  </div>
}

view Bar() {
  <header id="bar" class="bar screen-only">
    <span class="name"><Icon name={icons.sprout}/>"Native Planting Order"</span>
    <button
      class="ghost icon"
      aria-label="Undo"
      data-tip="Undo"
      disabled={not state.can_undo}
      on.click={state.undo()}
    >
      <Icon name={icons.undo_2}/>
    </button>
    <button
      class="ghost icon"
      aria-label="Redo"
      data-tip="Redo"
      disabled={not state.can_redo}
      on.click={state.redo()}
    >
      <Icon name={icons.redo_2}/>
    </button>
    <PlanMenu/>
  </header>
}
