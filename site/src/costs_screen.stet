// What the owners have spent on each source, and what that comes to for a member.
import locale
import ../../share/periods { Period }
import ../../share/spans { Span }
import ../../src/costs
import ../../src/expenses
import ../../src/sources
import ../../src/studio
import ./choices { Choices }
import ./cost_table { CostTable }
import ./expense_dialogs { ExpenseDialog }
import ./expense_list { ExpenseList }
import ./shell { Shell }
import ./standings { days }

view CostsScreen(edit span: Span? = none, edit period: Period = :all_time) at "/costs" in Shell {
  live current = await Server.studio.current()
  live figures = await Server.costs.of_sources(@span, @period)
  live recorded = await Server.expenses.list()
  live listed_sources = await Server.sources.list()
  var is_recording = false

  <title>"Costs"</title>
  <header>
    <h1>"Costs"</h1>
    if not @listed_sources.is_empty() {
      <button class="primary" on.click={@is_recording = true}>"Record an expense"</button>
    }
  </header>
  if @listed_sources.is_empty() {
    <div class="empty">
      <p>"Each expense is for a source, and there are none yet."</p>
      <a class="button primary" href="/settings">"List your sources"</a>
    </div>
  } else {
    <Choices current={@current} span={edit @span} period={edit @period} is_owner={true}/>
    <p class="muted">
      "Spending after {locale.date(@figures.cutoff)} is too new to count, because the people it brings haven't yet had {days(@figures.span)} to join."
    </p>
    if @figures.sources.is_empty() {
      <p class="empty">"There's no spending in this period."</p>
    } else {
      <CostTable figures={@figures} period={@period}/>
    }
    <ExpenseList recorded={@recorded}/>
  }
  if @is_recording {
    <ExpenseDialog offered={@listed_sources} on.close={@is_recording = false}/>
  }
}
