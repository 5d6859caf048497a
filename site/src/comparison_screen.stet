// The first screen, which compares the sources.
import locale
import ../../share/periods { Period }
import ../../share/spans { Span }
import ../../src/account
import ../../src/comparison { Comparison }
import ../../src/studio
import ./choices { Choices }
import ./ripening_chart { RipeningChart }
import ./shell { Shell }
import ./source_table { SourceTable }
import ./standings { days }
import ./verdict

view ComparisonScreen(edit span: Span? = none, edit period: Period = :all_time) at "/" in Shell {
  live me = await Server.account.me()
  live current = await Server.studio.current()
  live compared = await Server.comparison.of_sources(@span, @period)

  <title>"Compare sources"</title>
  <header>
    <hgroup>
      <h1>"Who joins within {days(@compared.span)}?"</h1>
      <p>
        "Only people whose first contact was on or before {locale.date(@compared.cutoff)} have had that long."
      </p>
    </hgroup>
  </header>
  if @me.is_owner and @current.zone is none {
    <p class="alert">
      <span>
        "Days change at midnight UTC until you "
        <a href="/settings">"choose the studio's time zone"</a> "."
      </span>
    </p>
  }
  if @compared.sources.is_empty() {
    <div class="empty">
      <p>
        "There are no sources yet. Once the owner has listed them, the front desk can enter newcomers."
      </p>
      if @me.is_owner {
        <a class="button primary" href="/settings">"List your sources"</a>
      }
    </div>
  } else {
    <Choices current={@current} span={edit @span} period={edit @period} is_owner={@me.is_owner}/>
    <Figures compared={@compared} period={@period}/>
  }
}

view Figures(compared: Comparison, period: Period) {
  <Totals compared={compared}/>
  <section class="stack">
    <hgroup>
      <h2>"Sources at day {compared.span}"</h2><p class="verdict">{verdict.of(compared.sources)}</p>
    </hgroup>
    <SourceTable compared={compared} period={period}/>
    <small class="muted">
      "The thin line is the likely range: chance alone could have moved a share that far. "
      if compared.corrected_people > 0 {
        <a href="/corrections">
          "The source was corrected for {compared.corrected_people.with_noun("person", "people")}."
        </a>
      }
    </small>
  </section>

  drawn = compared.sources.filter(source => source.share is not none)

  if not drawn.is_empty() {
    <RipeningChart key={compared.span} sources={drawn} span={compared.span}/>
  }
}

view Totals(compared: Comparison) {
  overall = compared.overall

  <dl class="stats">
    <div>
      <dt>"Joined in time"</dt>
      <dd>
        if compared.overall_share is some(share) { "{share.percent}%" } else { "–" }
      </dd>
      <dd>"{overall.joined} of {overall.counted} counted"</dd>
    </div>
    <div>
      <dt>"Joined later"</dt><dd>{overall.joined_late}</dd><dd>"Counted as not joining"</dd>
    </div>
    <div><dt>"Too new"</dt><dd>{overall.too_new}</dd><dd>"Not counted either way"</dd></div>
  </dl>
}
