// One newcomer's page.
import locale
import ../../src/profile
import ./contact_card { ContactCard }
import ./date_list { DateList }
import ./history_list { HistoryList }
import ./shell { Shell }

view ProfileScreen(id: Text) at "/newcomers/{id}" in Shell {
  live person = await Server.profile.of(id)

  <title>{@person.details.name}</title>
  <header>
    <hgroup>
      <h1>{@person.details.name}</h1>
      <p>"{@person.source_name} · first contact {locale.date(@person.first_contact)}"</p>
    </hgroup>
  </header>
  <div class="columns">
    <div class="wide stack roomy">
      <DateList person={@person}/>
      <HistoryList lines={@person.history}/>
    </div>
    <div class="stack">
      <ContactCard id={id} details={@person.details}/>
    </div>
  </div>
}
