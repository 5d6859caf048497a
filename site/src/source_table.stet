// Each source's share, with the counts behind it.
import extra/data_table
import ../../share/periods { Period }
import ../../src/comparison { Comparison }
import ../../src/shares { Share }
import ./source_parts { SourceLink }

pub view SourceTable(compared: Comparison, period: Period) {
  live columns = [
    data_table.column("name", "Source"),
    data_table.column("share.percent", "Joined in time"),
    data_table.column("tally.counted", "People"),
    data_table.column("share.low", "Likely range", cell_class: "wide-only"),
    data_table.column("tally.joined_late", "Joined later"),
    data_table.column("tally.too_new", "Too new"),
  ]
  live table = data_table.table(compared.sources, source => source.id, @columns)

  <data_table.Table table={@table} label="Sources">
    view cell(source, field) {
      match (field, source.share) {
        ("name", _) => <span>
          <SourceLink
            id={source.id}
            name={source.name}
            is_retired={source.is_retired}
            has_few_people={source.share is not none and not source.has_enough}
            span={compared.span}
            period={period}
          />
        </span>
        ("share.percent", some(share)) => <ShareBar share={share} is_faint={not source.has_enough}/>
        ("share.percent", none) => <span class="muted">"Nobody to count yet"</span>
        ("tally.counted", some(_)) => "{source.tally.joined} of {source.tally.counted}"
        ("share.low", some(share)) => "{share.low}–{share.high}%"
        ("tally.counted" | "share.low", none) => "–"
        else => "{@table.cell_text(source, field)}"
      }
    }
  </data_table.Table>
  if @table.page_count > 1 { <data_table.Footer table={@table}/> }
}

view ShareBar(share: Share, is_faint: Bool) {
  <div class="share" class.faint={is_faint}>
    <div class="track">
      <div class="fill" style.width="{share.percent}%"></div>
      <div class="range" style.left="{share.low}%" style.width="{share.high - share.low}%"></div>
    </div>
    <strong>"{share.percent}%"</strong>
  </div>
}
