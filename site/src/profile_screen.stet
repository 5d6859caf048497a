// One newcomer's page.
import locale
import ../../src/profile { Profile }
import ./call_dialog { CallDialog }
import ./contact_card { ContactCard }
import ./date_list { DateList }
import ./history_list { HistoryList }
import ./set_aside { SetAsideButton }
import ./shell { Shell }
import ./source_card { SourceCard }
import ./standings { StatusBadge }

view ProfileScreen(id: Text) at "/newcomers/{id}" in Shell {
  live person = await Server.profile.of(id)
  var is_logging_call = false

  <title>{@person.details.name}</title>
  <header>
    <hgroup>
      <h1>{@person.details.name}</h1>
      <p>"{@person.source_name} · first contact {locale.date(@person.first_contact)}"</p>
    </hgroup>
    if not @person.is_set_aside {
      <button on.click={@is_logging_call = true}>"Log call"</button>
    }
    if @person.may_correct {
      <SetAsideButton id={id} is_set_aside={@person.is_set_aside}/>
    }
  </header>
  if @is_logging_call {
    <CallDialog id={id} name={@person.details.name} on.close={@is_logging_call = false}/>
  }
  <StandingCard person={@person}/>
  <div class="with-side">
    <DateList person={@person}/>
    <aside class="stack">
      <ContactCard id={id} details={@person.details}/>
      <SourceCard person={@person}/>
    </aside>
    <HistoryList lines={@person.history}/>
  </div>
}

view StandingCard(person: Profile) {
  explanation = standings.explain(person.standing, person.age, person.span)

  if person.is_set_aside {
    <p class="alert warning">{explanation}</p>
  } else {
    <div class="card stack standing">
      <p class="row">
        <strong>
          if person.age <= person.span {
            "Day {person.age} of {person.span}"
          } else {
            "Day {person.age}"
          }
        </strong>
        <StatusBadge status={person.status}/>
        <span class="muted">{explanation}</span>
      </p>
      <progress
        aria-label="How much of the span has passed"
        max={person.span}
        value={min(person.age, person.span)}
      ></progress>
    </div>
  }
}
