// The ways of showing a source that several screens share.
import ../../share/periods { Period }
import ../../share/spans { Span }
import ../../src/sources { ListedSource }

// A source's name in a table. It links to the people behind that row, at the same span and period.
pub view SourceLink(
  id: Text,
  name: Text,
  is_retired: Bool,
  has_few_people: Bool,
  span: Span,
  period: Period,
) {
  <a class="row-link" href="/sources/{id}?span={span}&period={period.text()}">{name}</a>
  if is_retired { " " <span class="badge">"Retired"</span> }
  if has_few_people { " " <span class="badge warning">"Few people"</span> }
}

// A form's `source_id`. It offers retired sources too, since these forms are about the past.
pub view SourceField(label: Str, prompt: Str, offered: List<ListedSource>) {
  <label>
    {label}
    <select name="source_id" required>
      <option value="">{prompt}</option>
      for source in offered {
        <option value={source.id}>
          {source.name} if source.is_retired { " (retired)" }
        </option>
      }
    </select>
  </label>
}
