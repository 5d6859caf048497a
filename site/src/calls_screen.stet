// The front desk's call list.
import icons { Icon }
import locale
import widgets/menus
import ../../share/happenings { Milestone }
import ../../src/call_list { PersonToCall }
import ./call_dialog { CallDialog }
import ./contact_card { ContactLinks }
import ./history_list { describe_call }
import ./record_dialog { MilestoneIcon, RecordDialog, milestone_label }
import ./shell { Shell }
import ./standings { days }

view CallsScreen() at "/calls" in Shell {
  live list = await Server.call_list.current()

  // The dialogs are kept here, since a colleague's change can take a row away while one is open.
  var calling: PersonToCall? = none
  var recording: (PersonToCall, Milestone)? = none

  <title>"Call list"</title>
  <header>
    <hgroup>
      <h1>"Call list"</h1>
      <p>
        "Undecided people with up to {days(@list.notice)} of their {@list.span} left, "
        "or whose day to call back has come."
      </p>
    </hgroup>
  </header>
  if @list.to_call.is_empty() {
    <p class="empty">
      if @list.called_or_waiting.all(person => person.call_back is not none) {
        "There's nobody to call today."
      } else {
        "That's everyone called for today."
      }
    </p>
  }
  <ul class="to-call" tabindex="-1">
    for person in @list.to_call {
      <CallRow
        person={person}
        on.call={@calling = person}
        on.record={@recording = (person, value)}
      />
    }
  </ul>
  if not @list.called_or_waiting.is_empty() {
    <h2>"Called or waiting"</h2>
    <ul class="called" tabindex="-1">
      for person in @list.called_or_waiting {
        <CallRow
          person={person}
          on.call={@calling = person}
          on.record={@recording = (person, value)}
        />
      }
    </ul>
  }
  if @calling is some(person) {
    <CallDialog id={person.id} name={person.details.name} on.close={@calling = none}/>
  }
  if @recording is some((person, milestone)) {
    <RecordDialog
      id={person.id}
      name={person.details.name}
      milestone={milestone}
      today={@list.today}
      on.close={@recording = none}
    />
  }
}

view CallRow(person: PersonToCall, on.call, on.record: Milestone) {
  details = person.details

  <li class="card">
    <p class="days-left" class.urgent={0 <= person.days_left <= 1}>
      match person.days_left {
        left if left < 0 => { <strong>"Span"</strong>" over" }
        0 => { <strong>"Last"</strong>" day" }
        1 => { <strong>"1"</strong>" day left" }
        else => { <strong>{person.days_left}</strong>" days left" }
      }
    </p>
    <div class="about">
      <a class="name" href="/newcomers/{person.id}">{details.name}</a>
      <p class="muted">"{person.source_name} · {visits_in_words(person)}"</p>
      if person.call_back is some(day) {
        <p>
          <span class="badge call-back">"Call back on {locale.date(day, :month_and_day)}"</span>
        </p>
      }
      if not details.note.is_blank() { <p class="note">{details.note}</p> }
      if person.last_call is some(line) and line.happening.call() is some(call) {
        // The day to call back has a line of its own, above.
        <p class="last-call note">
          {describe_call(call, gives_day: false)} <small class="muted">
            " ({line.author}, {locale.date_time(line.at, :month_and_day)})"
          </small>
        </p>
      }
    </div>
    <ContactLinks phone={details.phone} email={details.email}/>
    <div class="row end">
      <button aria-label="Log a call to {details.name}" on.click={on.call()}>"Log call"</button>
      <menus.Menu aria-label="Record a date for {details.name}">
        view label() { "Record" <Icon name={icons.chevron_down}/> }
        for milestone in Milestone.all {
          <menus.MenuItem on.click={on.record(milestone)}>
            <MilestoneIcon milestone={milestone}/>{milestone_label(milestone)}
          </menus.MenuItem>
        }
      </menus.Menu>
    </div>
  </li>
}

fn visits_in_words(person: PersonToCall) -> Text {
  last = person.last_visit else return "hasn't visited"
  "{person.visits.with_noun("visit", "visits")}, last on {locale.date(last, :month_and_day)}"
}
