// Who might be here already, as a name is typed on Add. A namesake is someone with that very name.
import server/backend { User }
import ./access { Newcomer }
import ./names
import ./newcomer_table { ListedNewcomer, listed }
import ./search { Search }
import ./state { State }

// `more` is how many other matches there are.
pub data Suggestions { people: List<ListedNewcomer>, more: Int }

const most_suggestions = 5

pub fn for_name(db: State, user: User, name: Str) -> Suggestions {
  claim if succeeds { misses_no_namesake(db, result, name) }

  (everyone, key, sought) = (latest_first(db, user), names.key(name), Search(name))
  namesakes = everyone.filter(it => names.key(it.contact.name) == key)
  others = everyone.filter(it => sought.finds(it.contact) and names.key(it.contact.name) != key)
  first_few(db, user, namesakes + others)
}

fn latest_first(db: State, user: User) -> List<Newcomer> {
  claim if succeeds {
    every it in result { access.is_saved(db, it) }
  }

  claim if succeeds {
    every id: Text {
      if db.leads.row(id) is not none { result.any(it => it.id == id) }
    }
  }

  access
    .newcomers_where(db, user, _ => true)
    .sorted_by(it => it.lead.dates.first_contact)
    .reversed()
}

fn first_few(db: State, user: User, found: [Newcomer]) -> Suggestions {
  claim if succeeds {
    result.people.size == min(found.size, 5) and result.people.size + result.more == found.size
  }

  claim if succeeds {
    every i in 0..result.people.size { result.people[i].id == found[i].id }
  }

  people = found[..min(found.size, most_suggestions)].map(it => listed(db, user, it))
  Suggestions { people, more: found.size - people.size }
}

// ## Who has to be suggested

// A namesake is only left out for five others, and never silently.
pub spec fn misses_no_namesake(db: State, shown: Suggestions, name: Str) -> Bool {
  every id: Text {
    if is_called(db, id, name) and not shown.people.any(it => it.id == id) {
      shown.people.size == 5
        and shown.more > 0
        and every person in shown.people { is_called(db, person.id, name) }
    }
  }
}

spec fn is_called(db: State, id: Str, name: Str) -> Bool {
  db.leads.row(id) is not none
    and db.contact_of(id) is some(contact)
    and names.key(contact.name) == names.key(name)
}
