// Every correction to a source, for the whole team to see.
import locale
import extra/data_table { DataTable }
import ../../src/corrections
import ./shell { Shell }

view CorrectionsScreen() at "/corrections" in Shell {
  live logged = await Server.corrections.log()
  live columns = [
    data_table.column("name", "Newcomer"),
    data_table.column("correction.was", "Was", cell_class: "wrap"),
    data_table.column("correction.now", "Became", cell_class: "wrap"),
    data_table.column("correction.reason", "Why", cell_class: "wrap"),
    data_table.column("correction.author", "By"),
    data_table.column("correction.at", "When"),
  ]
  live table = data_table.table(@logged, row => "{row.lead_id} {row.number}", @columns)

  <title>"Corrections"</title>
  <header>
    <hgroup>
      <h1>"Corrections"</h1>
      <p>"Only the owner can correct a saved source, and each correction stays here."</p>
    </hgroup>
  </header>
  <DataTable table={@table} label="Corrections" empty="No source has been corrected.">
    view cell(row, field) {
      match field {
        "name" => <a class="row-link" href="/newcomers/{row.lead_id}">{row.name}</a>
        "correction.at" => "{locale.date_time(row.correction.at)}"
        else => "{@table.cell_text(row, field)}"
      }
    }
  </DataTable>
}
