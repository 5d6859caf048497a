// One newcomer's page.
import locale
import ../../src/profile
import ./contact_card { ContactCard }
import ./date_list { DateList }
import ./history_list { HistoryList }
import ./set_aside { SetAsideButton }
import ./shell { Shell }
import ./source_card { SourceCard }

view ProfileScreen(id: Text) at "/newcomers/{id}" in Shell {
  live person = await Server.profile.of(id)

  <title>{@person.details.name}</title>
  <header>
    <hgroup>
      <h1>{@person.details.name}</h1>
      <p>"{@person.source_name} · first contact {locale.date(@person.first_contact)}"</p>
    </hgroup>
    if @person.may_correct {
      <SetAsideButton id={id} is_set_aside={@person.is_set_aside}/>
    }
  </header>
  if @person.is_set_aside {
    <p class="alert warning">
      "The owner has set this entry aside, so it's left out of every figure."
    </p>
  }
  <div class="columns">
    <div class="wide stack roomy">
      <DateList person={@person}/>
      <HistoryList lines={@person.history}/>
    </div>
    <div class="stack">
      <ContactCard id={id} details={@person.details}/>
      <SourceCard person={@person}/>
    </div>
  </div>
}
