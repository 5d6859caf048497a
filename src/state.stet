// What the server saves. Every change to it has to follow rules.stet.
import time { Date }
import tzdata
import server/members
import server/private_rows { Private }
import server/saved_state { Tx }
import server/store
import ../share/spans { Span }
import ./expense { Expense }
import ./lead { Contact, Entry, Lead }
import ./roles { Role }
import ./rules
import ./source { Source, SourceIndexes }

// A form shows the message that follows each `where`.
pub type UserName = Text
  where not it.is_blank() and it.char_count() <= 100, "Enter a name of up to 100 characters."

pub type State {
  pub span: Span = 30,
  pub notice: Span = 7,  // An undecided person goes on the call list with this many days left.
  pub zone: Text? = none,
  pub names: store.Table<Text, UserName> = store.Table(),  // The team's names, by user id.
  pub sources: store.Table<Text, Source, store.InMemory, SourceIndexes> = store.Table(),
  pub leads: store.Table<Text, Lead> = store.Table(),

  // These have names, phone numbers and notes, so only access.stet and the rules can open them.
  pub contacts: store.Table<Text, Private<Contact>> = store.Table(),       // By lead id.
  pub history: store.Table<(Text, Text), Private<Entry>> = store.Table(),  // By lead and entry id.

  // These are only opened for an owner.
  pub expenses: store.Table<Text, Private<Expense>> = store.Table(),
}

pub State is store.Tables

// Whose the private rows are. Expenses are the owners', and the rest are the team's.
pub const team = "team"
pub const owners = "owners"

// The studio's date, which is the one in UTC until the owner has chosen a time zone.
pub fn State.today(self, now: Moment) -> Date { date_in(@zone else "UTC", now) }

fn date_in(zone_name: Str, now: Moment) -> Date {
  tzdata.load(zone_name)?.to_local(now).date else time.date(now)
}

// Whether there's an entry with this id, which the owner hasn't set aside.
pub fn State.is_active(self, id: Str) -> Bool {
  claim result == (@leads.row(id) is some(lead) and not lead.is_set_aside)

  @leads.get(id)?.is_set_aside == false
}

// What's saved about who someone is. This is for claims, and code has to ask access.stet.
pub spec fn State.contact_of(self, id: Str) -> Contact? {
  stored = try @contacts.row(id)
  stored.read(private_rows.read_as(team))
}

pub spec fn State.has_in_history(self, lead_id: Str, entry: Entry) -> Bool {
  any key: (Text, Text) {
    key.0 == lead_id
      and @history.row(key) is some(stored)
      and stored.read(private_rows.read_as(team)) == entry
  }
}

// Every expense with its id, in the order of the ids. This is for claims too.
pub spec fn State.saved_expenses(self) -> [(Text, Expense)] {
  @expenses.entries().filter_map(entry => {
    some((entry.0, try entry.1.read(private_rows.read_as(owners))))
  })
}

// Whether each row that a newcomer needs is there. If one weren't, they'd drop out of the
// comparison, and the call list and the corrections would be refused.
pub spec fn State.is_whole(self) -> Bool {
  every id: Text {
    if @leads.row(id) is some(lead) { @contacts.row(id) is not none and @lists_sources_of(lead) }
  }
}

pub spec fn State.lists_sources_of(self, lead: Lead) -> Bool {
  @sources.row(lead.entered_source_id) is not none
    and every correction in lead.corrections { @sources.row(correction.source_id) is not none }
}

pub proof fn new_state_is_whole() { claim State {}.is_whole() }

pub const database = saved_state.Database<State>.new()

// Users sign in with an email address that they've shown is theirs. Their session is in a cookie.
pub const store_options: saved_state.Options = saved_state.Options {
  members: members.Options {
    token_transport: :cookie,
    names: :confirmed_emails,
    top_role: Role.owner.rank(),  // This lets one owner remove another who has left.
  },
}

pub State is saved_state.Stored {
  keeps_members = true
  keeps_jobs = true
  staff_role = Role.owner.rank()  // To the library, `Staff` are those who manage accounts.

  // This runs after every change. If a rule is broken, nothing is saved. Each `proved require`
  // shows that no mutation can break that rule, including any that's added later.
  fn rules(before: State, after: State, edit tx: Tx) {
    // A new field won't compile until it's listed here, which is the time to give it a rule.
    State {
      span: _,
      notice: _,
      zone: _,
      names: _,
      sources: _,
      leads: _,
      contacts: _,
      history: _,
      expenses: _,
    } = after

    is_owner = tx.role >= Role.owner.rank()
    reader = private_rows.read_as(team)

    // ## The team

    only_own_name = after.names.all_changes(before.names, (id, _, _) => id == tx.user_id)
    tx.guard_rule("only an owner can set someone else's name", is_owner or only_own_name)

    // ## The settings

    kept_who_changes_settings = tx.keeps_rule(
      "only an owner can change the settings",
      is_owner or rules.same_settings(before, after),
    )
    proved require kept_who_changes_settings

    // ## Rows that have to be there

    kept_nothing_deleted =
      tx.keeps_rule("no newcomer or source is deleted", rules.nothing_deleted(before, after))
    proved require kept_nothing_deleted

    // ## Sources and corrections

    kept_who_lists_sources = tx.keeps_rule(
      "only an owner can change the list of sources",
      is_owner or rules.same_source_list(before, after),
    )
    proved require kept_who_lists_sources

    kept_former_names =
      tx.keeps_rule("a source keeps its former names", rules.former_names_stay(before, after))
    proved require kept_former_names

    kept_sources_listed =
      tx.keeps_rule("a newcomer's source is on the list", rules.sources_are_listed(before, after))
    proved require kept_sources_listed

    kept_who_corrects = tx.keeps_rule(
      "only an owner can correct a saved source",
      is_owner or rules.no_source_corrected(before, after),
    )
    proved require kept_who_corrects

    kept_corrections =
      tx.keeps_rule("no correction is hidden or forged", rules.corrections_stay(before, after, tx))
    proved require kept_corrections

    // ## Dates

    kept_dates_in_order = tx.keeps_rule(
      "nothing happens before the first contact",
      rules.dates_are_in_order(before, after),
    )
    proved require kept_dates_in_order

    kept_dates_come = tx.keeps_rule(
      "no date is entered before it has come",
      rules.dates_have_come(before, after, tx.now),
    )
    proved require kept_dates_come

    kept_decisions =
      tx.keeps_rule("a join or a decline isn't overwritten", rules.decisions_stand(before, after))
    proved require kept_decisions

    // ## Setting aside

    kept_who_sets_aside = tx.keeps_rule(
      "only an owner can set an entry aside",
      is_owner or rules.same_entries_set_aside(before, after),
    )
    proved require kept_who_sets_aside

    kept_frozen_while_aside = tx.keeps_rule(
      "an entry that's set aside stays as it is",
      rules.frozen_while_set_aside(before, after),
    )
    proved require kept_frozen_while_aside

    kept_no_request_while_aside = tx.keeps_rule(
      "no new request for no calls is saved on an entry that's set aside",
      rules.no_new_request_while_set_aside(before, after, reader),
    )
    proved require kept_no_request_while_aside

    // ## Duplicates

    kept_no_duplicates =
      tx.keeps_rule("nobody gets a second entry", rules.no_new_duplicates(before, after, reader))
    proved require kept_no_duplicates

    // ## The history

    kept_history =
      tx.keeps_rule("the history is never rewritten", rules.history_only_grows(before, after))
    proved require kept_history

    kept_history_signed = tx.keeps_rule(
      "a history line has its real author and time",
      rules.history_is_signed(before, after, reader, tx),
    )
    proved require kept_history_signed

    kept_dates_noted = tx.keeps_rule(
      "the history misses no change of date",
      rules.dates_and_setting_aside_are_noted(before, after),
    )
    proved require kept_dates_noted

    kept_details_noted = tx.keeps_rule(
      "the history misses no change of name or details",
      rules.details_are_noted(before, after, reader),
    )
    proved require kept_details_noted

    // ## Calls

    kept_call_back = tx.keeps_rule(
      "a day to call back is the one that the latest call gave",
      rules.calls_give_the_day(before, after, reader, tx.now),
    )
    proved require kept_call_back

    // ## Expenses

    kept_who_spends = tx.keeps_rule(
      "only an owner can change spending",
      is_owner or rules.same_expenses(before, after),
    )
    proved require kept_who_spends

    kept_expenses = tx.keeps_rule(
      "an expense is only recorded and voided, each with its real author and time",
      rules.expenses_stay(before, after, private_rows.read_as(owners), tx),
    )
    proved require kept_expenses
  }

  // A new release also checks these of the rows that are already saved, before it starts.
  fn invariants(before: State, after: State, edit checks: saved_state.Checks) {
    kept_whole = checks.keeps_rule(
      "each newcomer's details and sources are saved",
      rules.rows_are_whole(before, after),
    )
    proved require kept_whole
    proved require if before.is_whole() and checks.have_passed() { after.is_whole() }

    kept_paid_sources = checks.keeps_rule(
      "an expense's source is on the list",
      rules.paid_sources_are_listed(before, after, private_rows.read_as(owners)),
    )
    proved require kept_paid_sources
  }
}
