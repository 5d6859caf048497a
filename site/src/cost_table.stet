// Each source's costs, with the spending and the people behind them, and their total.
import extra/data_table
import ../../share/money
import ../../share/periods { Period }
import ../../share/spans { Span }
import ../../src/costs { Costs, SourceCosts, Sums }
import ./source_parts { SourceLink }

pub view CostTable(figures: Costs, period: Period) {
  live columns = [
    data_table.column("name", "Source", cell_class: "wrap"),
    data_table.column("sums.counted_cents", "Spending counted"),
    data_table.column("sums.too_new_cents", "Too new"),
    data_table.column("sums.joined", "Joined in time"),
    data_table.column("per_newcomer", "Per newcomer"),
    data_table.column("per_member", "Per member"),
  ]
  live table = data_table.table(figures.sources, source => source.id, @columns)

  <section class="stack by-source">
    <h2>"Sources at day {figures.span}"</h2>
    <data_table.Table table={@table} label="Costs by source">
      view cell(source, field) {
        match field {
          "name" => <NameCell source={source} span={figures.span} period={period}/>
          "sums.counted_cents" => "{money.text(source.sums.counted_cents)}"
          "sums.too_new_cents" => "{money.text(source.sums.too_new_cents)}"
          "sums.joined" => <Fraction sums={source.sums}/>
          "per_newcomer" => <Cost cents={source.per_newcomer} sums={source.sums}/>
          else => <strong><Cost cents={source.per_member} sums={source.sums}/></strong>
        }
      }
    </data_table.Table>
    if @table.page_count > 1 { <data_table.Footer table={@table}/> }
    <Total figures={figures}/>
  </section>
}

// Unlike Compare, this marks a row that counts nobody as having few people.
view NameCell(source: SourceCosts, span: Span, period: Period) {
  <div class="note">
    <SourceLink
      id={source.id}
      name={source.name}
      is_retired={source.is_retired}
      has_few_people={not source.has_enough}
      span={span}
      period={period}
    />
    if source.sums.before_spending > 0 {
      <p class="muted left-out">
        "Leaves out {source.sums.before_spending} who came before any spending."
      </p>
    }
  </div>
}

view Total(figures: Costs) {
  total = figures.total

  <h3>"Total"</h3>
  <dl class="stats total">
    <div><dt>"Spending counted"</dt><dd>{money.text(total.counted_cents)}</dd></div>
    <div><dt>"Too new"</dt><dd>{money.text(total.too_new_cents)}</dd></div>
    <div><dt>"Joined in time"</dt><dd><Fraction sums={total}/></dd></div>
    <div><dt>"Per newcomer"</dt><dd><Cost cents={figures.per_newcomer} sums={total}/></dd></div>
    <div><dt>"Per member"</dt><dd><Cost cents={figures.per_member} sums={total}/></dd></div>
  </dl>
}

view Fraction(sums: Sums) {
  if sums.counted > 0 {
    "{sums.joined} of {sums.counted}"
  } else {
    <span class="muted">"Nobody counted"</span>
  }
}

view Cost(cents: Int?, sums: Sums) {
  if cents is some(cost) {
    "{money.text(cost)}"
  } else {
    <span class="muted">{why_no_cost(sums)}</span>
  }
}

fn why_no_cost(sums: Sums) -> Text {
  if sums.counted_cents == 0 { return "No counted spending" }
  if sums.counted == 0 { "Nobody counted" } else { "Nobody joined in time" }
}
