// Who is found by what's typed on Newcomers, on Add, or for the entry to keep.
import text_search
import extra/data_table { Query }
import ../share/phones
import ./lead { Contact }
import ./names

// Reading a huge search would tie up the server. These bytes are room for the longest name, email
// and phone.
const longest_search = 1000

// What was typed, as words and, if it could be one, as a whole phone.
pub type Search { words: List<Text>, phone_key: List<u8>? }

pub fn Search.new(typed: Str) -> Search {
  text = typed.first_bytes(longest_search)
  Search {
    words: Query { search: names.key(text) }.search_words(),
    phone_key: if phones.could_be_one(text) { phones.key(text) } else { none },
  }
}

pub fn Search.finds(self, contact: Contact) -> Bool {
  if @words.is_empty() or (@phone_key is some(key) and key == phones.key(contact.phone)) {
    return true
  }

  // The words come from a name's key, so the email has to be read in the same way.
  text = text_search.fold(names.key("{contact.name} {contact.email}"))
  @words.all(word => text.contains(word) or phones.has_part(contact.phone, word))
}
