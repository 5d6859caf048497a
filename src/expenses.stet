// Recording, voiding and listing what the owners have spent.
import calls
import fields
import time { Date }
import server/backend { Tx, User }
import ../share/money { Amount }
import ./access
import ./account
import ./expense { Expense, Voiding }
import ./state { State }

pub type ExpenseNote = expense.ExpenseNote

pub type TypedAmount = Text
  where money.parse(it) is not none,
    "Enter 0.01 to 1,000,000.00, with at most two decimals and no currency sign. Commas may only separate thousands."

// The limit is only on what's typed, since an earlier release may have saved a longer reason.
pub type ShortReason = Text where it.char_count() <= 200, "Keep the reason to 200 characters."
pub type VoidReason = ShortReason where not it.is_blank(), "Say why it's being voided."

export mutation record(
  user: User,
  edit db: State,
  edit tx: Tx,
  source_id: Text,
  amount: TypedAmount,
  first_day: Date,
  last_day: Date,
  note: ExpenseNote = "",
) -> Text {
  access.permit(user, :manage_spending)
  _ = access.source(db, user, source_id)
  check_days(first_day, last_day, db.today(tx.now))
  id = tx.new_id()
  db.expenses.insert(id, access.for_the_owners(Expense {
    source_id,
    amount: money.parse(amount) else panic("its type says that it's an amount"),
    first_day,
    last_day,
    note: note.trim(),
    author_id: tx.user_id,
    at: tx.now,
  }))

  id
}

fn check_days(first: Date, last: Date, today: Date) {
  if first.year < 2000 {
    fail calls.invalid("An expense can't start before 2000. Check the year.", field: "first_day")
  }

  if last < first {
    fail calls.invalid("The last day can't be before the first.", field: "last_day")
  }

  if time.days_between(first, last) + 1 > 366 {
    fail calls.invalid("An expense can cover at most 366 days.", field: "last_day")
  }

  if time.days_between(today, last) > 366 {
    fail calls.invalid("That's more than 366 days after today.", field: "last_day")
  }
}

// The id is enough to go by, since what the owner saw of an expense can't have been edited.
export mutation void(user: User, edit db: State, edit tx: Tx, id: Text, reason: VoidReason) {
  var saved = access.expense(db, user, id)
  if saved.voiding is some(earlier) {
    fail calls.invalid("{account.name_of(db, earlier.author_id)} has already voided this expense.")
  }

  prove not reason.trim().is_blank()  // The saved rule asks this of what's kept.
  saved.voiding = Voiding { reason: reason.trim(), author_id: tx.user_id, at: tx.now }
  db.expenses.put(id, access.for_the_owners(saved))
}

pub data ShownVoiding { reason: Text, author: Text, at: Moment }

pub data ListedExpense {
  key id: Text,
  source: Text,
  amount: Amount,
  first_day: Date,
  last_day: Date,
  note: Text,
  author: Text,
  at: Moment,
  voiding: ShownVoiding?,
}

pub ListedExpense is fields.Fields

// Every expense, voided or not, with the last that was recorded first.
export query list(user: User, db: State) -> List<ListedExpense> {
  spec newest_first = db.saved_expenses().reversed()
  claim if succeeds { result.size == newest_first.size }
  claim if succeeds {
    every i in 0..result.size { shows(db, result[i], newest_first[i].0, newest_first[i].1) }
  }

  access.expenses(db, user).reversed().map(((id, saved)) => ListedExpense {
    id,
    source: access.source(db, user, saved.source_id).with_former_names(),
    amount: saved.amount,
    first_day: saved.first_day,
    last_day: saved.last_day,
    note: saved.note,
    author: account.name_of(db, saved.author_id),
    at: saved.at,
    voiding: saved.voiding.map(it => ShownVoiding {
      reason: it.reason,
      author: account.name_of(db, it.author_id),
      at: it.at,
    }),
  })
}

spec fn shows(db: State, listed: ListedExpense, id: Str, saved: Expense) -> Bool {
  shows_voiding = match (listed.voiding, saved.voiding) {
    (some(shown), some(voiding)) => shown.reason == voiding.reason
      and shown.author == (db.names.row(voiding.author_id) else "")
      and shown.at == voiding.at
    (none, none) => true
    else => false
  }

  listed.id == id
    and listed.amount == saved.amount
    and (listed.first_day, listed.last_day) == (saved.first_day, saved.last_day)
    and listed.author == (db.names.row(saved.author_id) else "")
    and listed.at == saved.at
    and shows_voiding
}
