// The forms that record an expense and void one.
import locale
import widgets/dialog
import widgets/toasts
import ../../share/money
import ../../src/expenses { ListedExpense }
import ../../src/sources { ListedSource }
import ./layout { Field }
import ./source_parts { SourceOptions }

pub view ExpenseDialog(offered: List<ListedSource>, on.close) {
  <dialog.Dialog aria-label="New expense" on.close={on.close()}>
    <form
      on.submit={
        _ = await Server.expenses.record(form)
        toasts.show("Saved the expense.", kind: :success)
        on.close()
      }
    >
      <h2>"New expense"</h2>
      <label>
        "Spent on"
        <select name="source_id" required>
          <option value="">"Choose a source…"</option>
          <SourceOptions offered={offered}/>
        </select>
      </label>

      // A phone's decimal keypad may have a comma and no point, so this doesn't ask for it.
      <Field label="Amount" name="amount" required autocomplete="off"/>
      <Field label="First day" name="first_day" type="date" required/>
      <Field label="Last day" name="last_day" type="date" required/>
      <Field label="Note (optional)" name="note" autocomplete="off"/>
      <footer>
        <button type="button" on.click={on.close()}>"Cancel"</button>
        <button class="primary">"Save expense"</button>
      </footer>
    </form>
  </dialog.Dialog>
}

pub view VoidDialog(expense: ListedExpense, on.close) {
  <dialog.Dialog aria-label="Void this expense" on.close={on.close()}>
    <form
      key={expense.id}
      on.submit={
        await Server.expenses.void(expense.id, form)
        on.close()
      }
    >
      <h2>"Void this expense"</h2>
      <p class="note">{describe(expense)}</p>
      <p class="muted">
        "This takes it out of every figure, and can't be undone. It stays on the list."
      </p>
      <Field label="Why?" name="reason" required autocomplete="off"/>
      <footer>
        <button type="button" on.click={on.close()}>"Cancel"</button>
        <button class="danger">"Void expense"</button>
      </footer>
    </form>
  </dialog.Dialog>
}

pub fn describe(expense: ListedExpense) -> Text {
  "{money.text(expense.amount)} on {expense.source}, {days_of(expense)}"
}

pub fn days_of(expense: ListedExpense) -> Text {
  (first, last) = (locale.date(expense.first_day), locale.date(expense.last_day))
  if first == last { first } else { "{first} to {last}" }
}
