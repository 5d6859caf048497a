// What the owner decides for the whole studio.
import editing { Draft }
import locale
import text_search
import widgets/combobox
import widgets/toasts
import ../../src/account
import ../../src/sources
import ../../src/studio { Studio, Timing }
import ./shell { Shell }
import ./source_list { SourceList }

view SettingsScreen() at "/settings" in Shell {
  live me = await Server.account.me()
  live listed = await Server.sources.list()
  live current = await Server.studio.current()

  <title>"Settings"</title>
  <header>
    <hgroup><h1>"Settings"</h1><p>"These apply to the whole team."</p></hgroup>
  </header>
  if @me.is_owner {
    <div class="with-side">
      <SourceList listed={@listed}/>
      <div class="stack">
        <TimingForm timing={@current.timing}/>
        <ZoneForm current={@current}/>
      </div>
    </div>
  } else {
    <p class="empty">"Only the owner can change the settings."</p>
  }
}

view TimingForm(timing: Timing) {
  var draft = Draft.of(timing)

  <form
    class="card"
    edits={edit @draft}
    key={1}
    on.submit={
      await Server.studio.set_timing(form)
      toasts.show("The span has been saved.", kind: :success)
    }
  >
    <h2>"The span"</h2>
    <label>
      "Days to join"
      <input type="number" aria-label="Days to join" value={edit @draft.span} required/>
      <small>"Sources are compared by who joined within this many days of first contact."</small>
    </label>
    <label>
      "Days of notice"
      <input type="number" aria-label="Days of notice" value={edit @draft.notice} required/>
      <small>"Undecided people go on the call list when they have this many days left."</small>
    </label>
    <footer><button>"Save span"</button></footer>
  </form>
}

// Until a zone is saved, this suggests the one that the owner's device is in.
view ZoneForm(current: Studio) {
  var device_zone = locale.zone_name()
  var draft =
    Draft.of(current.zone).preset((edit new) => if current.zone is none { new.set(@device_zone) })
  var search = ""
  live zones = Server.studio.zones()

  <form
    class="card"
    edits={edit @draft}
    key={1}
    on.submit={
      await Server.studio.set_zone(form)
      toasts.show("The time zone has been saved.", kind: :success)
    }
  >
    <h2>"Time zone"</h2>
    <combobox.SelectField
      aria-label="Time zone"
      value={edit @draft}
      saved={(current.zone else @device_zone).map(zone_option)}
      options={@zones.map(names => matching_zones(names, @search))}
      on.search={@search = value}
    />
    <p class="muted">
      if current.zone is none { "Until you save one, days change at midnight UTC. " }
      "At the studio it's {locale.date(current.today, :full)}."
    </p>
    <footer><button>"Save time zone"</button></footer>
  </form>
}

fn zone_option(name: Text) -> combobox.Option {
  combobox.Option { value: name, label: name.replace("_", " ") }
}

fn matching_zones(names: [Text], search: Str) -> List<combobox.Option> {
  var found = names.map(zone_option).filter(it => text_search.contains(it.label, search))
  found.truncate(50)
  found
}
