// Who may see and do what. Everyone who can sign in works at the studio and shares its records, so
// a function here that takes a User and doesn't test it is open to the whole team.
import calls
import server/backend { User }
import server/private_rows { Private }
import ./expense { Expense }
import ./lead { Contact, Entry, Lead }
import ./roles { Role }
import ./source { Source }
import ./state { State, owners, team }

pub table OwnerAction | words: Str {
  manage_sources      | "change the list of sources"
  change_settings     | "change the settings"
  correct_source      | "correct a saved source"
  set_aside           | "set an entry aside or bring one back"
  manage_spending     | "see or change spending"
}

pub fn is_owner(user: User) -> Bool { user.role >= Role.owner.rank() }

pub fn permit(user: User, action: OwnerAction) {
  claim succeeds == (user.role >= Role.owner.rank())

  if not is_owner(user) { fail calls.forbidden("Only the owner can {action.words}.") }
}

// ## Sources

pub fn sources(db: State, _user: User) -> Map<Text, Source> {
  claim every id: Text { identical(result.get(id), db.sources.row(id)) }

  db.sources.all().to_map()
}

pub fn source(db: State, _user: User, id: Str) -> Source {
  db.sources.get(id) else fail calls.not_found("There's no such source.")
}

pub fn source_to_change(db: State, user: User, id: Str) -> Source {
  permit(user, :manage_sources)
  source(db, user, id)
}

// ## Newcomers

pub data Newcomer { id: Text, lead: Lead, contact: Contact }

pub spec fn is_saved(db: State, newcomer: Newcomer) -> Bool {
  identical(db.leads.row(newcomer.id), some(newcomer.lead))
    and identical(db.contact_of(newcomer.id), some(newcomer.contact))
}

const no_such_newcomer = "There's no such newcomer."

pub fn leads(db: State, _user: User) -> List<Lead> {
  claim identical(result, db.leads.entries().map(entry => entry.1))

  db.leads.all().values()
}

pub fn lead(db: State, _user: User, id: Str) -> Lead {
  db.leads.get(id) else fail calls.not_found(no_such_newcomer)
}

pub fn lead_to_change(db: State, user: User, id: Str) -> Lead {
  saved = lead(db, user, id)
  if saved.is_set_aside { fail calls.invalid("The owner has set this entry aside.") }
  saved
}

pub fn contact(db: State, user: User, id: Str) -> Contact {
  opened(user, db.contacts.get(id) else fail calls.not_found(no_such_newcomer))
}

// They're in the order in which they were entered.
pub fn newcomers_where(db: State, user: User, is_wanted: fn(Lead) -> Bool) -> List<Newcomer> {
  claim if db.is_whole() { succeeds }
  claim if succeeds {
    every newcomer in result { is_saved(db, newcomer) }
  }

  claim if succeeds {
    every key: Text {
      result.count(it => it.id == key)
        == Int(db.leads.row(key) is some(found_lead) and is_wanted(found_lead))
    }
  }

  var found = List<Newcomer>()
  for row in db.leads.all() {
    invariant every key: Text {
      found.count(it => it.id == key) == Int(
        not _rest.rows_left().has(key) and db.leads.row(key) is some(seen) and is_wanted(seen)
      )
    }

    (id, saved) = (row.key(), row.value())
    if is_wanted(saved) {
      found.push(Newcomer { id, lead: saved, contact: contact(db, user, id) })
    }
  }

  found
}

pub fn ids_where(db: State, user: User, is_wanted: fn(Contact) -> Bool) -> List<Text> {
  claim every id: Text {
    result.has(id) == (db.contact_of(id) is some(saved) and is_wanted(saved))
  }

  var ids = List<Text>()
  for row in db.contacts.all() {
    invariant every id: Text {
      ids.has(id)
        == (not _rest.rows_left().has(id) and db.contact_of(id) is some(saved) and is_wanted(saved))
    }

    if is_wanted(opened(user, row.value())) { ids.push(row.key()) }
  }

  ids
}

pub fn history(db: State, user: User, id: Str) -> List<Entry> {
  claim every entry in result { db.has_in_history(id, entry) }
  claim every entry: Entry {
    if db.has_in_history(id, entry) { result.has(entry) }
  }

  db.history.all().under(id).values().map(stored => opened(user, stored))
}

// ## Spending

// Each comes with its id, in the order in which they were recorded.
pub fn expenses(db: State, user: User) -> List<(Text, Expense)> {
  claim succeeds == (user.role >= Role.owner.rank())
  claim if succeeds { identical(result[..], db.saved_expenses()) }

  permit(user, :manage_spending)
  db.expenses.all().to_list().map(((id, stored)) => (id, opened_for_owner(user, stored)))
}

pub fn expense(db: State, user: User, id: Str) -> Expense {
  permit(user, :manage_spending)
  opened_for_owner(user, db.expenses.get(id) else fail calls.not_found("There's no such expense."))
}

// ## Private rows

pub fn for_the_team<T>(take row: T) -> Private<T> {
  claim identical(result.read(private_rows.read_as(team)), some(old row))

  Private(team, row)
}

// This takes a User, so an export that's open to visitors can't call it for one.
pub fn opened<T: Copy + Owned>(_user: User, stored: Private<T>) -> T {
  stored.read(private_rows.read_as(team)) else panic("this row is the team's")
}

pub fn for_the_owners(take row: Expense) -> Private<Expense> {
  claim identical(result.read(private_rows.read_as(owners)), some(old row))

  Private(owners, row)
}

pub fn opened_for_owner(user: User, stored: Private<Expense>) -> Expense {
  proved require user.role >= Role.owner.rank()

  stored.read(private_rows.read_as(owners)) else panic("every expense is the owners'")
}
