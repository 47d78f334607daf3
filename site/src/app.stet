import icons { Icon }
import ./views/budget_sheet { BudgetSheet }
import ./views/summary { Summary }

view Page() {
  <div>
    <header class="bar screen-only">
      <span class="name"><Icon name={icons.sprout}/>"Native Planting Order"</span>
    </header>
    <main>
      <Summary/>
      <BudgetSheet/>
    </main>
  </div>
}
