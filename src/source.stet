// A way that people hear of the studio, as it's saved.
import unicode
import server/store

pub type SourceName = Text
  where not it.is_blank() and it.char_count() <= 40, "Enter a name of up to 40 characters."

// A retired source isn't offered for new people, but keeps the ones it has. Former names are kept
// so that renaming a source can't quietly change where its people came from.
pub data Source { name: SourceName, former_names: List<Text> = [], is_retired: Bool = false }

// For a record of the past, which may have been made under any of these names.
pub fn Source.with_former_names(self) -> Text {
  // The corrections and their claims both call this, so only these would notice a slip in it.
  claim result.starts_with(@name)
  claim every former in @former_names { result.contains(former) }

  if @former_names.is_empty() { @name } else { "{@name} (formerly {@former_names.join(", ")})" }
}

// This can't go by `names.key`, since an earlier release may have saved two that share one.
pub data SourceIndexes { name: store.Index<Text> }

pub SourceIndexes is store.Indexes<Text, Source> {
  fn add_keys(edit self, _id: Text, source: Source) {
    @name.add_unique(unicode.name_key(source.name))
  }
}
