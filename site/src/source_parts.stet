// The ways of showing a source that several screens share.
import ../../share/periods { Period }
import ../../share/spans { Span }
import ../../src/sources { ListedSource }

// A source's name in a table. It links to the people behind that row, at the same span and period.
pub view SourceLink(
  id: Text,
  name: Text,
  is_retired: Bool,
  has_few_people: Bool,
  span: Span,
  period: Period,
) {
  <a class="row-link" href="/sources/{id}?span={span}&period={period.text()}">{name}</a>
  if is_retired { " " <span class="badge">"Retired"</span> }
  if has_few_people { " " <span class="badge warning">"Few people"</span> }
}

// The options of a select. Retired sources are offered too, for forms that are about the past.
pub view SourceOptions(offered: List<ListedSource>) {
  for source in offered {
    <option value={source.id}>
      {source.name} if source.is_retired { " (retired)" }
    </option>
  }
}
