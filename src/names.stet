// When two names, of newcomers or of sources, count as the same.
import unicode

// Names that read the same have the same key, whatever their case and spacing, the punctuation that
// a tablet chose for them, or the unseen marks that were pasted with them. Accents still count.
// Turkish pairs i with İ and ı with I, and other languages pair i with I, so all four are one
// letter.
pub fn key(name: Str) -> Text {
  var seen = ""
  for character in unicode.fold_full(unicode.nfd(name)).chars {
    match character {
      '‘' | '’' | 'ʼ' | '´' | '`' | '′' => seen.push('\'')
      '\u{2010}' | '\u{2011}' | '–' | '—' => seen.push('-')
      'ı' => seen.push('i')
      '\u{307}' if seen.ends_with("i") => {}  // The dot of İ, which `nfd` has taken off.
      _ if unicode.is_default_ignorable(character) => {}
      else => seen.push_char(character)
    }
  }

  unicode.name_key(unicode.words(seen).join(" "))
}

expect key(" Jo  O’Hara\u{200b}") == "jo o'hara"
expect key("Jo Anne") != key("Joanne") and key("Zoë") != key("Zoe")
