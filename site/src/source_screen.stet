// The people behind one source's fraction, so that it can be checked by hand.
import locale
import extra/data_table { DataTable, FilterOption }
import ../../share/periods { Period }
import ../../share/spans { Span, Standing }
import ../../src/comparison
import ./choices { in_words }
import ./shell { Shell }
import ./standings { standing_label }

view SourceScreen(
  id: Text,
  span: Span? = none,
  period: Period = :all_time,
) at "/sources/{id}" in Shell {
  live source = await Server.comparison.people_from(id, span, period)
  live choices = Standing.all
    .filter(it => it is not :set_aside)
    .map(it => FilterOption { value: it.name, label: standing_label(it) })
  live columns = [
    data_table.column("name", "Name"),
    data_table.column("first_contact", "First contact"),
    data_table.column("age", "Days since"),
    data_table.column("age_at_joining", "Joined on day"),
    data_table.column("standing", "Counts as", options: @choices),
  ]
  live table =
    data_table.table(@source.people, person => person.id, @columns, default_sort: "-first_contact")

  <title>{@source.name}</title>
  <header>
    <hgroup>
      <h1>"{@source.name} at day {@source.span}"</h1>
      <p>
        "{@source.tally.joined} of {@source.tally.counted} joined in time, leaving out {@source.tally.too_new} too new to count."
        if period is not :all_time { " These first contacts are from {in_words(period)}." }
        if not @source.former_names.is_empty() {
          " It used to be called {locale.list(@source.former_names)}."
        }
      </p>
    </hgroup>
  </header>
  <DataTable table={@table} label="People" empty={if_nobody(period)}>
    view cell(person, field) {
      match field {
        "name" => <a class="row-link" href="/newcomers/{person.id}">{person.name}</a>
        "first_contact" => "{locale.date(person.first_contact)}"
        "standing" => <span
          class="status"
          class.success={person.standing is :joined_in_time}
          class.warning={person.standing is :joined_late | :not_joined}
        >
          {standing_label(person.standing)}
        </span>
        else => "{@table.cell_text(person, field)}"
      }
    }
  </DataTable>
}

table if_nobody(period: Period) -> Str {
  :all_time => "Nobody has come from this source yet."
  else      => "Nobody came from this source in that time."
}
