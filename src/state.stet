// What the server saves, and the rules that every change has to follow.
import time { Date }
import tzdata
import server/members
import server/saved_state
import server/store
import ../share/spans { Span }
import ./roles { Role }
import ./source { Source, SourceIndexes }

// A form shows the message that follows each `where`.
pub type UserName = Text
  where not it.is_blank() and it.char_count() <= 100, "Enter a name of up to 100 characters."

pub type State {
  pub span: Span = 30,
  pub notice: Span = 7,  // An undecided person goes on the call list with this many days left.
  pub zone: Text? = none,
  pub names: store.Table<Text, UserName> = store.Table(),  // The team's names, by user id.
  pub sources: store.Table<Text, Source, store.InMemory, SourceIndexes> = store.Table(),
}

pub State is store.Tables

// The studio's date, which is the one in UTC until the owner has chosen a time zone.
pub fn State.today(self, now: Moment) -> Date { date_in(@zone else "UTC", now) }

fn date_in(zone_name: Str, now: Moment) -> Date {
  tzdata.load(zone_name)?.to_local(now).date else time.date(now)
}

pub const database = saved_state.Database<State>.new()

// Users sign in with an email address that they've shown is theirs. Their session is in a cookie.
pub const store_options: saved_state.Options = saved_state.Options {
  members: members.Options {
    token_transport: :cookie,
    names: :confirmed_emails,
    top_role: Role.owner.rank(),  // This lets one owner remove another who has left.
  },
}

pub State is saved_state.Stored {
  keeps_members = true
  keeps_jobs = true
  staff_role = Role.owner.rank()  // To the library, `Staff` are those who manage accounts.

  // This runs after every change. If a rule is broken, nothing is saved, and each `proved require`
  // shows that no mutation can break it.
  fn rules(before: State, after: State, edit tx: saved_state.Tx) {
    State { span, notice, zone, names, sources } = after
    is_owner = tx.role >= Role.owner.rank()

    only_own_name = names.all_changes(before.names, (member_id, _, _) => member_id == tx.user_id)
    tx.guard_rule("only an owner can set someone else's name", only_own_name or is_owner)

    owner_chooses_settings = tx.keeps_rule(
      "only an owner can change the settings",
      is_owner or (span == before.span and notice == before.notice and zone == before.zone),
    )
    proved require owner_chooses_settings

    owner_manages_sources = tx.keeps_rule(
      "only an owner can change the list of sources",
      is_owner or sources.all_changes(before.sources, (_, _, _) => false),
    )
    proved require owner_manages_sources

    sources_stay = tx.keeps_rule(
      "no source is deleted",
      sources.all_changes(before.sources, (_, _, source) => source is not none),
    )
    proved require sources_stay
  }
}
