// Everyone who has been entered. The search, the filters and the page are kept in the address.
import locale
import extra/data_table { DataTable, FilterOption, Query }
import ../../share/happenings { Status }
import ../../src/account
import ../../src/directory
import ../../src/newcomer_table { ListedNewcomer }
import ../../src/sources { ListedSource }
import ./shell { Shell }
import ./standings { StatusBadge, status_label }

view DirectoryScreen(
  edit search: Text = "",
  edit filter: Text = "",
  edit sort: Text = "",
  edit page: Int = 1,
  edit page_size: Int = 25,
) at "/newcomers" in Shell {
  live me = await Server.account.me()
  live listed_sources = await Server.sources.list()
  live query = Query {
    search: @search,
    filter: @filter,
    sort: @sort,
    page: @page,
    page_size: @page_size,
  }

  live found = await Server.directory.page(Query {
    search: @search,
    filter: @filter,
    sort: @sort,
    page: @page,
    page_size: @page_size,
  })

  live table = data_table.table(
    @found.rows,
    person => person.id,
    columns(@listed_sources),
    @query,
    default_sort: "-first_contact",
    server_total: @found.total,
    is_loading: @found.query != @query,
    on.query: (@search, @filter, @sort, @page, @page_size) = value.parts(),
  )

  <title>"Newcomers"</title>
  <header>
    <h1>"Newcomers"</h1>
    <a class="button ghost" href="/corrections">"Corrections"</a>
    if @me.is_owner {
      <a class="button ghost" href="/newcomers.csv" download="newcomers.csv">"Download"</a>
    }
    <a class="button primary wide-only" href="/add">"Add a newcomer"</a>
  </header>
  <DataTable table={@table} label="Newcomers" empty="Nobody has been entered yet.">
    view cell(person, field) { <Cell person={person} field={field}/> }
  </DataTable>
}

fn columns(listed_sources: [ListedSource]) -> List<data_table.Column> {
  statuses = Status.all.map(it => FilterOption { value: it.name, label: status_label(it) })
  set_aside = FilterOption { value: "set_aside", label: "Set aside" }
  source_options = listed_sources.map(it => FilterOption { value: it.id, label: it.name })
  [
    data_table.column("name", "Name"),
    data_table.column("phone", "Phone", sortable: false),
    data_table.column("source", "Source", options: source_options),
    data_table.column("first_contact", "First contact"),
    data_table.column("status", "Status", options: statuses + [set_aside], cell_class: "card-top"),
    data_table.column("visits", "Visits", cell_class: "wide-only"),
  ]
}

view Cell(person: ListedNewcomer, field: Text) {
  match field {
    "name" => <a class="row-link" href="/newcomers/{person.id}">{person.name}</a>
    "phone" => "{person.phone}"
    "source" => <span>
      {person.source} if person.is_corrected { " " <span class="badge warning">"Corrected"</span> }
    </span>
    "first_contact" => "{locale.date(person.first_contact)}"
    "status" if person.is_set_aside => <span class="badge warning">"Set aside"</span>
    "status" => <StatusBadge status={person.status}/>
    else => "{person.visits}"
  }
}
