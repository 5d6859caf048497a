// Everyone who has been entered, a page at a time.
import fields
import time { Date }
import unicode
import extra/data_table { Query, ServerPage }
import extra/text_order
import server/backend { User }
import ../share/happenings { Status }
import ../share/phones { are_one_number, digits }
import ./access { Newcomer }
import ./names
import ./search { Search }
import ./state { State }

pub data ListedNewcomer {
  key id: Text,
  name: Text,
  phone: Text,
  source: Text,
  is_corrected: Bool,
  first_contact: Date,
  visits: Int,
  status: Status,
  is_set_aside: Bool,
}

pub ListedNewcomer is fields.Fields

export query page(user: User, db: State, query: Query) -> ServerPage<ListedNewcomer> {
  asked = shortened(query, db.sources.size())
  (source_ids, statuses) = (asked.filter_values("source"), asked.filter_values("status"))
  found = matching(db, user, query.search, source_ids, statuses)
  var rows = found.map(it => listed(db, user, it))
  sort(edit rows, asked.order("-first_contact"))
  query.page_of(rows)
}

fn matching(
  db: State,
  user: User,
  search: Str,
  source_ids: [Text],
  statuses: [Text],
) -> List<Newcomer> {
  // The search never denies knowing a phone that would be refused as a duplicate's.
  claim if succeeds and source_ids.is_empty() and statuses.is_empty() {
    every id: Text {
      if has_phone(db, id, search.first_bytes(1000)) { result.any(it => it.id == id) }
    }
  }

  filtered = access.newcomers_where(db, user, lead => {
    status = if lead.is_set_aside { "set_aside" } else { lead.dates.status().name }
    (source_ids.is_empty() or source_ids.has(lead.source_id()))
      and (statuses.is_empty() or statuses.has(status))
  })

  sought = Search(search)
  filtered.filter(it => sought.finds(it.contact))
}

// Reading a huge filter or order would tie up the server. This leaves room for a tick on every
// source and status.
fn shortened(query: Query, source_count: Int) -> Query {
  Query {
    filter: query.filter.first_bytes(100 * (source_count + 1)),
    sort: query.sort.first_bytes(100),
  }
}

fn listed(db: State, user: User, newcomer: Newcomer) -> ListedNewcomer {
  Newcomer { id, lead, contact } = newcomer
  ListedNewcomer {
    id,
    name: contact.name,
    phone: contact.phone,
    source: access.source(db, user, lead.source_id()).name,
    is_corrected: not lead.corrections.is_empty(),
    first_contact: lead.dates.first_contact,
    visits: lead.dates.visits.size,
    status: lead.dates.status(),
    is_set_aside: lead.is_set_aside,
  }
}

fn sort(edit rows: List<ListedNewcomer>, order: data_table.Sort) {
  match order.field {
    "name" => text_order.sort_by(edit rows, row => row.name)
    "source" => text_order.sort_by(edit rows, row => row.source)
    "visits" => rows.sort_by(row => row.visits)
    "status" => rows.sort_by(row => (row.is_set_aside, Int(row.status)))
    else => rows.sort_by(row => row.first_contact)
  }

  if order.is_descending { rows.reverse() }
}

// ## Suggesting who might be here already

// `more` is how many other matches there are.
pub data Suggestions { people: List<ListedNewcomer>, more: Int }

const most_suggestions = 5

export query suggest(user: User, db: State, name: Text) -> Suggestions {
  // Someone with this very name is only left out for five others who have it, and never silently.
  claim if succeeds {
    every id: Text {
      if is_called(db, id, name) and not result.people.any(it => it.id == id) {
        result.people.size == 5
          and result.more > 0
          and every person in result.people { is_called(db, person.id, name) }
      }
    }
  }

  sought = Search(name)
  everyone = access.newcomers_where(db, user, _ => true)
  latest_first = everyone.sorted_by(it => it.lead.dates.first_contact).reversed()
  key = names.key(name)
  namesakes = latest_first.filter(it => names.key(it.contact.name) == key)
  others = latest_first.filter(it => sought.finds(it.contact) and names.key(it.contact.name) != key)

  prove every it in latest_first { access.is_saved(db, it) }
  prove every id: Text {
    if is_called(db, id, name) { latest_first.any(it => it.id == id) }
  }

  prove every id: Text {
    if is_called(db, id, name) { namesakes.any(it => it.id == id) }
  }

  prove every it in namesakes { is_called(db, it.id, name) }

  spec first = namesakes
  found = namesakes + others
  shown = found[..min(found.size, most_suggestions)]
  people = shown.map(it => listed(db, user, it))
  prove people.size == shown.size
  prove every i in 0..min(first.size, 5) { people[i].id == first[i].id }
  Suggestions { people, more: found.size - people.size }
}

// ## Finding the entry to keep

pub data Candidate { listed: ListedNewcomer, email: Text }

const most_candidates = 100  // A list to pick from draws all of its options.

// The entries that could be kept if the entry `id` were set aside. The shortest names come first,
// so that Al isn't crowded out by every Sally.
export query could_keep(user: User, db: State, id: Text, search: Text) -> List<Candidate> {
  sought = Search(search)
  var found = access.newcomers_where(db, user, lead => not lead.is_set_aside)
  found.retain(it => it.id != id and sought.finds(it.contact))
  found.sort_by(it => it.contact.name.size)
  found.truncate(most_candidates)
  found.map(it => Candidate { listed: listed(db, user, it), email: it.contact.email })
}

// ## Who has to be found

spec fn is_called(db: State, id: Str, name: Str) -> Bool {
  db.leads.row(id) is not none
    and db.contact_of(id) is some(contact)
    and names.key(contact.name) == names.key(name)
}

spec fn has_phone(db: State, id: Str, search: Str) -> Bool {
  digits(search).size > 0
    and not search.chars.any(unicode.is_letter)
    and db.leads.row(id) is not none
    and db.contact_of(id) is some(contact)
    and are_one_number(digits(search), digits(contact.phone))
}
