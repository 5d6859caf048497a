// What only the owner can put right: a wrong source, or an entry that shouldn't be there.
import calls { Seen }
import fields
import server/backend { Tx, User }
import ./access
import ./account
import ./duplicates
import ./history
import ./lead { Correction, Lead }
import ./state { State }

pub type Reason = Text
  where not it.is_blank() and it.char_count() <= 200, "Say why, in up to 200 characters."

// A newcomer's source as the owner saw it. The count tells if it was changed and then changed back.
pub data SavedSource { lead_id: Text, source_id: Text, correction_count: Int }

pub fn SavedSource.new(lead_id: Str, lead: Lead) -> SavedSource {
  SavedSource { lead_id, source_id: lead.source_id(), correction_count: lead.corrections.size }
}

export mutation correct_source(
  user: User,
  edit db: State,
  edit tx: Tx,
  seen: Seen<SavedSource>,
  source_id: Text,
  reason: Reason,
) {
  access.permit(user, :correct_source)
  id = seen.value.lead_id
  var lead = access.lead_to_change(db, user, id)
  seen.check_unchanged(SavedSource(id, lead))
  source = access.source(db, user, source_id)
  if source_id == lead.source_id() {
    fail calls.invalid("Their source is already {source.name}.", field: "source_id")
  }

  lead.corrections.push(Correction {
    source_id,
    reason: reason.trim(),
    author_id: tx.user_id,
    at: tx.now,
  })

  db.leads.put(id, lead)
}

export mutation set_aside(user: User, edit db: State, edit tx: Tx, id: Text, reason: Reason) {
  access.permit(user, :set_aside)
  db.leads.put(id, Lead { ..access.lead_to_change(db, user, id), is_set_aside: true })
  history.note(edit db, edit tx, id, :set_aside(reason.trim()))
}

export mutation bring_back(user: User, edit db: State, edit tx: Tx, id: Text) {
  access.permit(user, :set_aside)
  lead = access.lead(db, user, id)
  if not lead.is_set_aside { return }
  duplicates.refuse_new(db, user, id, access.contact(db, user, id))
  db.leads.put(id, Lead { ..lead, is_set_aside: false })
  history.note(edit db, edit tx, id, :restored)
}

// ## Keeping them visible

pub data ShownCorrection { was: Text, now: Text, reason: Text, author: Text, at: Moment }

// One newcomer's corrections, oldest first.
pub fn trail(db: State, user: User, lead: Lead) -> List<ShownCorrection> {
  var shown = List<ShownCorrection>(), was = access.source(db, user, lead.entered_source_id).name
  for correction in lead.corrections {
    now = access.source(db, user, correction.source_id).name
    author = account.name_of(db, correction.author_id)
    shown.push(ShownCorrection { was, now, reason: correction.reason, author, at: correction.at })
    was = now
  }

  shown
}

pub data LoggedCorrection { lead_id: Text, number: Int, name: Text, correction: ShownCorrection }
pub LoggedCorrection is fields.Fields

// Every correction that has been made, newest first.
export query log(user: User, db: State) -> List<LoggedCorrection> {
  var logged = List<LoggedCorrection>()
  for newcomer in access.newcomers_where(db, user, lead => not lead.corrections.is_empty()) {
    for number, correction in trail(db, user, newcomer.lead) {
      logged.push(LoggedCorrection {
        lead_id: newcomer.id,
        number,
        name: newcomer.contact.name,
        correction,
      })
    }
  }

  logged.sorted_by(it => it.correction.at).reversed()
}
