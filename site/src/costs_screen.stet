// What the owners have spent on each source, and what that comes to for a member.
import ../../src/expenses
import ../../src/sources
import ./expense_dialogs { ExpenseDialog }
import ./expense_list { ExpenseList }
import ./shell { Shell }

view CostsScreen() at "/costs" in Shell {
  live recorded = await Server.expenses.list()
  live listed_sources = await Server.sources.list()
  var is_recording = false

  <title>"Costs"</title>
  <header>
    <h1>"Costs"</h1>
    if not @listed_sources.is_empty() {
      <button class="primary" on.click={@is_recording = true}>"Record an expense"</button>
    }
  </header>
  if @listed_sources.is_empty() {
    <div class="empty">
      <p>"Each expense is for a source, and there are none yet."</p>
      <a class="button primary" href="/settings">"List your sources"</a>
    </div>
  } else {
    <ExpenseList recorded={@recorded}/>
  }
  if @is_recording {
    <ExpenseDialog offered={@listed_sources} on.close={@is_recording = false}/>
  }
}
