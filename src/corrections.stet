// What only the owner can put right: a wrong source, or an entry that shouldn't be there.
import calls { Seen }
import fields
import server/backend { Tx, User }
import ./access
import ./account
import ./call_list { wants_peace }
import ./carry_over
import ./duplicates
import ./history
import ./lead { Correction, Lead }
import ./state { State }

pub type Reason = Text
  where not it.is_blank() and it.char_count() <= 200, "Say why, in up to 200 characters."

// A newcomer's source as the owner saw it. The count tells if it was changed and then changed back.
pub data SavedSource { lead_id: Text, source_id: Text, correction_count: Int }

pub fn SavedSource.new(lead_id: Str, lead: Lead) -> SavedSource {
  SavedSource { lead_id, source_id: lead.source_id(), correction_count: lead.corrections.size }
}

export mutation correct_source(
  user: User,
  edit db: State,
  edit tx: Tx,
  seen: Seen<SavedSource>,
  source_id: Text,
  reason: Reason,
) {
  access.permit(user, :correct_source)
  id = seen.value.lead_id
  var lead = access.lead_to_change(db, user, id)
  seen.check_unchanged(SavedSource(id, lead))
  source = access.source(db, user, source_id)
  if source_id == lead.source_id() {
    fail calls.invalid("Their source is already {source.name}.", field: "source_id")
  }

  lead.corrections.push(Correction {
    source_id,
    reason: reason.trim(),
    author_id: tx.user_id,
    at: tx.now,
  })

  db.leads.put(id, lead)
}

// If the entry is a duplicate, `kept_id` may name the one that's kept.
export mutation set_aside(
  user: User,
  edit db: State,
  edit tx: Tx,
  id: Text,
  reason: Reason,
  kept_id: Text? = none,
) {
  claim if succeeds and kept_id is some(kept) { carry_over.has_taken(old db, db, id, kept) }
  claim if succeeds { db.leads.row(id)?.is_set_aside == true }
  claim if (old db).is_whole() and (old db).is_active(id) and access.is_owner(user) {
    fails
      == (kept_id is some(kept)
        and not carry_over.may_keep(old db, id, kept, (old db).today(old tx.now)))
  }

  // Nobody is called after deciding or asking not to be, whichever entry that was saved on.
  claim if succeeds and kept_id is some(kept) {
    if wants_peace(old db, id) or wants_peace(old db, kept) { wants_peace(db, kept) }
  }

  // An entry that wasn't named takes nothing.
  claim every other: Text {
    if other != id and kept_id != other {
      db.leads.row(other) == (old db).leads.row(other)
        and db.contact_of(other) == (old db).contact_of(other)
    }
  }

  access.permit(user, :set_aside)
  db.leads.put(id, Lead { ..access.lead_to_change(db, user, id), is_set_aside: true })
  history.note(edit db, edit tx, id, :set_aside(reason.trim()))
  if kept_id is some(kept) { carry_over.to_kept(user, edit db, edit tx, id, kept) }
}

export mutation bring_back(user: User, edit db: State, edit tx: Tx, id: Text) {
  access.permit(user, :set_aside)
  lead = access.lead(db, user, id)
  if not lead.is_set_aside { return }
  duplicates.refuse_new(db, user, id, access.contact(db, user, id))
  db.leads.put(id, Lead { ..lead, is_set_aside: false })
  history.note(edit db, edit tx, id, :restored)
}

// ## Keeping them visible

pub data ShownCorrection { was: Text, now: Text, reason: Text, author: Text, at: Moment }

// One newcomer's corrections, oldest first.
pub fn trail(db: State, user: User, lead: Lead) -> List<ShownCorrection> {
  claim succeeds == db.lists_sources_of(lead)
  claim if succeeds { is_trail_of(db, result, lead) }

  var shown = List<ShownCorrection>()
  var was = access.source(db, user, lead.entered_source_id).with_former_names()
  for number, correction in lead.corrections {
    invariant shown.size == number
      and db.sources.row(source_before(lead, number))?.with_former_names() == was
    invariant every i in 0..number { shows(db, shown[i], lead, i) }

    now = access.source(db, user, correction.source_id).with_former_names()
    author = account.name_of(db, correction.author_id)
    shown.push(ShownCorrection { was, now, reason: correction.reason, author, at: correction.at })
    was = now
  }

  shown
}

pub data LoggedCorrection { lead_id: Text, number: Int, name: Text, correction: ShownCorrection }
pub LoggedCorrection is fields.Fields

// Every correction that has been made, newest first.
export query log(user: User, db: State) -> List<LoggedCorrection> {
  claim if db.is_whole() { succeeds }

  // Each is listed once, whoever is asking, and even if the entry has been set aside.
  claim if succeeds {
    every id: Text {
      every n: Int {
        times_logged(result, id, n) == Int(has_correction(db, id, n))
      }
    }
  }

  claim if succeeds {
    every row in result { is_true_of(db, row) }
  }

  claim if succeeds {
    every i in 1..result.size { result[i - 1].correction.at >= result[i].correction.at }
  }

  corrected = access.newcomers_where(db, user, lead => not lead.corrections.is_empty())
  var logged = List<LoggedCorrection>()
  for done, newcomer in corrected {
    // Those who are done have all their corrections logged, and the rest have none.
    invariant every id: Text {
      every n: Int {
        times_logged(logged, id, n)
          == if has_correction(db, id, n) { corrected[..done].count(it => it.id == id) } else { 0 }
      }
    }

    invariant every row in logged { is_true_of(db, row) }

    spec earlier = logged
    for number, correction in trail(db, user, newcomer.lead) {
      invariant every id: Text {
        every n: Int {
          times_logged(logged, id, n)
            == times_logged(earlier, id, n) + Int(id == newcomer.id and 0 <= n < number)
        }
      }

      invariant every row in logged { is_true_of(db, row) }

      logged.push(LoggedCorrection {
        lead_id: newcomer.id,
        number,
        name: newcomer.contact.name,
        correction,
      })
    }
  }

  logged.sorted_by(it => it.correction.at).reversed()
}

// ## What has to be shown

pub spec fn is_trail_of(db: State, shown: [ShownCorrection], lead: Lead) -> Bool {
  shown.size == lead.corrections.size and every i in 0..shown.size { shows(db, shown[i], lead, i) }
}

// Whether this is the lead's correction with that number.
spec fn shows(db: State, shown: ShownCorrection, lead: Lead, number: Int) -> Bool {
  saved = lead.corrections.get(number) else return false
  db.sources.row(source_before(lead, number))?.with_former_names() == shown.was
    and db.sources.row(saved.source_id)?.with_former_names() == shown.now
    and shown.reason == saved.reason
    and shown.author == (db.names.row(saved.author_id) else "")
    and shown.at == saved.at
}

spec fn source_before(lead: Lead, number: Int) -> Text {
  lead.corrections.get(number - 1)?.source_id else lead.entered_source_id
}

spec fn has_correction(db: State, id: Str, number: Int) -> Bool {
  db.leads.row(id) is some(lead) and 0 <= number < lead.corrections.size
}

spec fn times_logged(rows: [LoggedCorrection], id: Str, number: Int) -> Int {
  rows.count(row => row.lead_id == id and row.number == number)
}

spec fn is_true_of(db: State, row: LoggedCorrection) -> Bool {
  db.leads.row(row.lead_id) is some(lead)
    and shows(db, row.correction, lead, row.number)
    and db.contact_of(row.lead_id)?.name == row.name
}
