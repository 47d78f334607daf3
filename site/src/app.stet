import icons { Icon }
import widgets/tabs
import ./views/budget_sheet { BudgetSheet }
import ./views/catalogue { Catalogue }
import ./views/drop_off { DropOff }
import ./views/nursery_sheet { NurserySheet }
import ./views/rates_form { RatesForm }
import ./views/site { Site }
import ./views/summary { Summary }

table Screen | label: Str {
  site       | "Site"
  species    | "Species"
  rates      | "Rates"
  nursery    | "Nursery order"
  drop_off   | "Drop-off lists"
  budget     | "Budget"
}

var screen = Screen.site

view Page() {
  <div>
    <header class="bar screen-only">
      <span class="name"><Icon name={icons.sprout}/>"Native Planting Order"</span>
    </header>
    <main>
      <div class="top">
        <Summary/>
        <tabs.Tabs
          id="screens"
          class="screen-only"
          aria-label="Parts of the plan"
          items={Screen.all}
          selected={@screen}
          on.select={@screen = value}
        >
          view label(item) { {item.label} }
        </tabs.Tabs>
      </div>
      <tabs.Panel id="screens" class="panel">
        match @screen {
          :site => <Site/>
          :species => <Catalogue/>
          :rates => <RatesForm/>
          :nursery => <NurserySheet/>
          :drop_off => <DropOff/>
          :budget => <BudgetSheet/>
        }
      </tabs.Panel>
    </main>
  </div>
}
