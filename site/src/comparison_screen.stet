// The first screen, which compares the sources.
import calls { Edit }
import locale
import ../../share/spans { Period, Span }
import ../../src/account
import ../../src/comparison { Comparison }
import ../../src/studio { Timing }
import ./ripening_chart { RipeningChart }
import ./shell { Shell }
import ./source_table { SourceTable }
import ./standings { days }
import ./verdict

view ComparisonScreen(edit span: Span? = none, edit period: Period = :all_time) at "/" in Shell {
  live me = await Server.account.me()
  live current = await Server.studio.current()
  live compared = await Server.comparison.of_sources(@span, @period)

  <title>"Compare sources"</title>
  <header>
    <hgroup>
      <h1>"Who joins within {days(@compared.span)}?"</h1>
      <p>
        "Only people whose first contact was on or before {locale.date(@compared.cutoff)} have had that long."
      </p>
    </hgroup>
  </header>
  if @me.is_owner and @current.zone is none {
    <p class="alert">
      <span>
        "Days change at midnight UTC until you "
        <a href="/settings">"choose the studio's time zone"</a> "."
      </span>
    </p>
  }
  if @compared.sources.is_empty() {
    <div class="empty">
      <p>
        "There are no sources yet. Once the owner has listed them, the front desk can enter newcomers."
      </p>
      if @me.is_owner {
        <a class="button primary" href="/settings">"List your sources"</a>
      }
    </div>
  } else {
    <div class="row">
      <SpanPicker timing={@current.timing} tried={edit @span} may_choose={@me.is_owner}/>
      <label class="row end">
        "First contact"
        <select value={edit @period}>
          for choice in Period.all { <option value={choice}>{choice.label}</option> }
        </select>
      </label>
    </div>
    <Figures compared={@compared} period={@period}/>
  }
}

const usual_spans: List<Span> = [7, 14, 30, 60, 90]

// Trying a span only changes this screen. The owner can then make it the studio's.
view SpanPicker(timing: Timing, edit tried: Span?, may_choose: Bool) {
  live shown = @tried else timing.span

  <div class="segmented" role="group" aria-label="Span">
    for span in 1..=365 if usual_spans.has(span) or span == timing.span or span == @shown {
      <button
        aria-pressed={span == @shown}
        on.click={@tried = if span == timing.span { none } else { span }}
      >
        {days(span)}
      </button>
    }
  </div>
  if @shown != timing.span {
    <span class="muted">"The studio's span is {days(timing.span)}."</span>
    if may_choose {
      <button
        class="link"
        on.click={
          await Server.studio.set_timing(Edit.of(timing, Timing { ..timing, span: @shown }))
          @tried = none
        }
      >
        "Make it {days(@shown)}"
      </button>
    }
  }
}

view Figures(compared: Comparison, period: Period) {
  <Totals compared={compared}/>
  <section class="stack">
    <hgroup>
      <h2>"Sources at day {compared.span}"</h2><p class="verdict">{verdict.of(compared.sources)}</p>
    </hgroup>
    <SourceTable compared={compared} period={period}/>
    <small class="muted">
      "The thin line is the likely range: chance alone could have moved a share that far. "
      if compared.corrected_people > 0 {
        <a href="/corrections">
          "The source was corrected for {compared.corrected_people.with_noun("person", "people")}."
        </a>
      }
    </small>
  </section>

  drawn = compared.sources.filter(source => source.share is not none)

  if not drawn.is_empty() {
    <RipeningChart key={compared.span} sources={drawn} span={compared.span}/>
  }
}

view Totals(compared: Comparison) {
  overall = compared.overall

  <dl class="stats">
    <div>
      <dt>"Joined in time"</dt>
      <dd>
        if compared.overall_share is some(share) { "{share.percent}%" } else { "–" }
      </dd>
      <dd>"{overall.joined} of {overall.counted} counted"</dd>
    </div>
    <div>
      <dt>"Joined later"</dt><dd>{overall.joined_late}</dd><dd>"Counted as not joining"</dd>
    </div>
    <div><dt>"Too new"</dt><dd>{overall.too_new}</dd><dd>"Not counted either way"</dd></div>
  </dl>
}
