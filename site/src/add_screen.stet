// Where the front desk enters a newcomer.
import locale
import router
import time { Date }
import ../../src/directory
import ../../src/newcomers
import ../../src/sources { ListedSource }
import ../../src/studio
import ./layout { Field }
import ./shell { Shell }

view AddScreen() at "/add" in Shell {
  live listed = await Server.sources.list()
  live current = await Server.studio.current()
  live offered = @listed.filter(source => not source.is_retired)
  var typed_name = ""

  <title>"Add a newcomer"</title>
  <header><h1>"Add a newcomer"</h1></header>
  if @offered.is_empty() {
    <p class="empty">"There's no source to choose yet. The owner can add some in Settings."</p>
  } else {
    <div class="with-side">
      <NewcomerForm offered={@offered} today={@current.today} typed_name={edit @typed_name}/>
      if @typed_name.trim().size >= 3 { <SuggestionList name={@typed_name}/> }
    </div>
  }
}

view NewcomerForm(offered: List<ListedSource>, today: Date, edit typed_name: Text) {
  <form
    class="card"
    on.submit={
      // allow(unchecked-edit): The form only suggests today's date.
      id = await Server.newcomers.add(form)
      router.push("/newcomers/{id}")
    }
  >
    <Field
      label="Name"
      name="name"
      required
      autofocus
      autocomplete="off"
      on.input={@typed_name = value}
    />
    <div class="pair">
      <Field label="Phone" name="phone" type="tel" autocomplete="off"/>
      <Field label="Email" name="email" type="email" autocomplete="off"/>
    </div>
    <fieldset name="source_id" class="choices">
      <legend>"How did they hear of us?"</legend>
      <div>
        for source in offered {
          <label>
            <input type="radio" name="source_id" value={source.id} required/>{source.name}
          </label>
        }
      </div>
      <small class="muted">"Once this is saved, only the owner can correct it."</small>
    </fieldset>
    <div class="pair">
      <Field label="First contact" name="first_contact" type="date" value={today} required/>
    </div>
    <div class="pair">
      <label><input type="checkbox" name="has_visited"/>"They visited that day"</label>
      <label><input type="checkbox" name="wants_no_calls"/>"They've asked not to be called"</label>
    </div>
    <label>"Note" <textarea name="note" placeholder="Goals, good times to call…"></textarea></label>
    <footer><button class="primary">"Save newcomer"</button></footer>
  </form>
}

// Someone who phoned last week may not say so when they walk in.
view SuggestionList(name: Text) {
  // The last answer isn't kept on show, since the one for half a name may leave the person out.
  live found = Server.directory.suggest(name)

  if @found is some(found) and not found.people.is_empty() {
    <div class="card stack suggestions" role="status">
      <strong>"Could it be someone who's already here?"</strong>
      for person in found.people {
        <p>
          <a href="/newcomers/{person.id}">{person.name}</a>
          if person.is_set_aside { " " <span class="badge warning">"Set aside"</span> }
          " "
          <small class="muted">
            "{locale.date(person.first_contact)}"
            if not person.phone.is_blank() { " · {person.phone}" }
          </small>
        </p>
      }
      if found.more > 0 {
        <a href="/newcomers?search={name}">"See {found.more.with_commas()} more on Newcomers"</a>
      }
    </div>
  }
}
