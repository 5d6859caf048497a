// The owner's way to take a duplicate or a mistake out of the figures, and to undo that.
import locale
import widgets/combobox
import widgets/dialog
import ../../src/corrections
import ../../src/directory
import ../../src/entry_to_keep { Candidate }
import ./layout { Field }
import ./standings { status_label }

pub view SetAsideButton(id: Text, is_set_aside: Bool) {
  var is_asking = false

  if is_set_aside {
    <button on.click={await Server.corrections.bring_back(id)}>"Bring back"</button>
  } else {
    <button class="ghost" on.click={@is_asking = true}>"Set aside…"</button>
  }
  if @is_asking {
    <dialog.Dialog aria-label="Set this entry aside" on.close={@is_asking = false}>
      <form
        on.submit={
          // allow(unchecked-edit): Both fields start empty.
          await Server.corrections.set_aside(id, form)
          @is_asking = false
        }
      >
        <h2>"Set this entry aside"</h2>
        <p class="muted">
          "This is for a duplicate or a mistake, and takes it out of every figure. If they said no, record that they declined instead."
        </p>
        <KeptEntryField id={id}/>
        <Field label="Why?" name="reason" required autocomplete="off"/>
        <footer>
          <button type="button" on.click={@is_asking = false}>"Cancel"</button>
          <button class="primary">"Set aside"</button>
        </footer>
      </form>
    </dialog.Dialog>
  }
}

view KeptEntryField(id: Text) {
  var search = ""
  live found = Server.directory.could_keep(id, @search)

  <div class="kept-entry">
    <label>
      "Entry to keep (optional)"
      <combobox.SearchableSelect
        name="kept_id"
        placeholder="Search by name, phone or email"
        options={@found.map(candidates => candidates.map(as_option))}
        on.search={@search = value}
      />
    </label>
  </div>
  <p class="muted">
    "The kept entry takes this one's join, decline or request not to be called, where it's missing them. With no kept entry, nothing is carried over."
  </p>
}

fn as_option(candidate: Candidate) -> combobox.Option {
  person = candidate.listed
  facts: List<Text> = [
    person.name,
    person.phone,
    candidate.email,
    person.source,
    "first contact {locale.date(person.first_contact)}",
    person.visits.with_noun("visit", "visits"),
    status_label(person.status),
  ]
  combobox.Option { value: person.id, label: facts.filter(it => not it.is_blank()).join(" · ") }
}
