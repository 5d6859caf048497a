// The table on Newcomers, which has everyone who has been entered.
import fields
import time { Date }
import unicode
import extra/data_table { Query }
import extra/text_order
import server/backend { User }
import ../share/happenings { Status }
import ../share/phones { are_one_number, digits }
import ./access { Newcomer }
import ./search { Search }
import ./state { State }

pub data ListedNewcomer {
  key id: Text,
  name: Text,
  phone: Text,
  source: Text,
  is_corrected: Bool,
  first_contact: Date,
  visits: Int,
  status: Status,
  is_set_aside: Bool,
}

pub ListedNewcomer is fields.Fields

pub fn listed(db: State, user: User, newcomer: Newcomer) -> ListedNewcomer {
  Newcomer { id, lead, contact } = newcomer
  ListedNewcomer {
    id,
    name: contact.name,
    phone: contact.phone,
    source: access.source(db, user, lead.source_id()).name,
    is_corrected: not lead.corrections.is_empty(),
    first_contact: lead.dates.first_contact,
    visits: lead.dates.visits.size,
    status: lead.dates.status(),
    is_set_aside: lead.is_set_aside,
  }
}

// All that the query asks for, in its order.
pub fn matching_rows(db: State, user: User, query: Query) -> List<ListedNewcomer> {
  asked = shortened(query, db.sources.size())
  (source_ids, statuses) = (asked.filter_values("source"), asked.filter_values("status"))
  found = matching(db, user, query.search, source_ids, statuses)
  var rows = found.map(it => listed(db, user, it))
  sort(edit rows, asked.order("-first_contact"))
  rows
}

fn matching(
  db: State,
  user: User,
  search: Str,
  source_ids: [Text],
  statuses: [Text],
) -> List<Newcomer> {
  // The search never denies knowing a phone that would be refused as a duplicate's.
  claim if succeeds and source_ids.is_empty() and statuses.is_empty() {
    every id: Text {
      if has_phone(db, id, search.first_bytes(1000)) { result.any(it => it.id == id) }
    }
  }

  filtered = access.newcomers_where(db, user, lead => {
    status = if lead.is_set_aside { "set_aside" } else { lead.dates.status().name }
    (source_ids.is_empty() or source_ids.has(lead.source_id()))
      and (statuses.is_empty() or statuses.has(status))
  })

  sought = Search(search)
  filtered.filter(it => sought.finds(it.contact))
}

// Reading a huge filter or order would tie up the server. This leaves room for a tick on every
// source and status.
fn shortened(query: Query, source_count: Int) -> Query {
  Query {
    filter: query.filter.first_bytes(100 * (source_count + 1)),
    sort: query.sort.first_bytes(100),
  }
}

fn sort(edit rows: List<ListedNewcomer>, order: data_table.Sort) {
  match order.field {
    "name" => text_order.sort_by(edit rows, row => row.name)
    "source" => text_order.sort_by(edit rows, row => row.source)
    "visits" => rows.sort_by(row => row.visits)
    "status" => rows.sort_by(row => (row.is_set_aside, Int(row.status)))
    else => rows.sort_by(row => row.first_contact)
  }

  if order.is_descending { rows.reverse() }
}

// ## Who has to be found

spec fn has_phone(db: State, id: Str, search: Str) -> Bool {
  digits(search).size > 0
    and not search.chars.any(unicode.is_letter)
    and db.leads.row(id) is not none
    and db.contact_of(id) is some(contact)
    and are_one_number(digits(search), digits(contact.phone))
}
