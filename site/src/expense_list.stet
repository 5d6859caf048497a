// Every expense, with who recorded it and who voided it.
import locale
import extra/data_table
import ../../share/money
import ../../src/expenses { ListedExpense }
import ./expense_dialogs { VoidDialog, days_of, describe }

pub view ExpenseList(recorded: List<ListedExpense>) {
  live columns = [
    data_table.column("source", "Source", cell_class: "wrap"),
    data_table.column("amount", "Spent"),
    data_table.column("first_day", "Days", cell_class: "wrap"),
    data_table.column("note", "Note", cell_class: "wrap"),
    data_table.column("at", "Recorded", cell_class: "wrap"),
    data_table.column("voided", "Voided", cell_class: "wrap", has_data: false),
    data_table.actions_column("Actions", width: 84),
  ]
  live table = data_table.table(recorded, expense => expense.id, @columns)
  var to_void: ListedExpense? = none

  <section class="stack expenses">
    <h2>"Every expense"</h2>
    <data_table.Table table={@table} label="Expenses" empty="No expense has been recorded yet.">
      view cell(expense, field) {
        match (field, expense.voiding) {
          ("amount", none) => "{money.text(expense.amount)}"
          ("amount", some(_)) => <del>{money.text(expense.amount)}</del>
          ("first_day", _) => "{days_of(expense)}"
          ("at", _) => <Signature author={expense.author} at={expense.at}/>
          ("voided", some(voiding)) => <div>
            <div class="note">{voiding.reason}</div>
            <Signature author={voiding.author} at={voiding.at}/>
          </div>
          ("actions", none) => <button
            class="small"
            aria-label="Void {describe(expense)}"
            on.click={@to_void = expense}
          >
            "Void…"
          </button>
          ("voided" | "actions", _) => ""
          else => <span class="note">{@table.cell_text(expense, field)}</span>
        }
      }
    </data_table.Table>
    if @table.page_count > 1 { <data_table.Footer table={@table}/> }
  </section>
  if @to_void is some(expense) {
    <VoidDialog expense={expense} on.close={@to_void = none}/>
  }
}

view Signature(author: Text, at: Moment) {
  <small class="muted note">"{author} · {locale.date_time(at)}"</small>
}
