// A newcomer's contact details, as they're shown and edited.
import editing { Draft }
import icons { Icon }
import widgets/dialog
import ../../share/details { Details }
import ../../src/newcomers
import ./layout { Field }

pub view ContactCard(id: Text, details: Details) {
  var is_editing = false

  <section class="card stack contact">
    <header class="row">
      <h2>"Contact"</h2>
      <button class="ghost small end" on.click={@is_editing = true}>"Edit details"</button>
    </header>
    <ContactLinks phone={details.phone} email={details.email}/>
    if details.wants_no_calls {
      <p><span class="badge warning">"Asked not to be called"</span></p>
    }
    if not details.note.is_blank() { <p class="note">{details.note}</p> }
    if @is_editing {
      <DetailsDialog id={id} details={details} on.close={@is_editing = false}/>
    }
  </section>
}

pub view ContactLinks(phone: Str, email: Str) {
  <div class="contact-links">
    if not phone.is_blank() {
      <a href={Href.tel(phone)}><Icon name={icons.phone}/>{phone}</a>
    }
    if not email.is_blank() {
      <a href="mailto:{email}"><Icon name={icons.mail}/>{email}</a>
    }
    if phone.is_blank() and email.is_blank() { <span class="muted">"No phone or email"</span> }
  </div>
}

view DetailsDialog(id: Text, details: Details, on.close) {
  var draft = Draft.of(details)

  <dialog.Dialog aria-label="Contact details" on.close={on.close()}>
    <form
      edits={edit @draft}
      key={id}
      on.submit={
        await Server.newcomers.update(id, form)
        on.close()
      }
    >
      <h2>"Contact details"</h2>
      <Field label="Name" value={edit @draft.name} required/>
      <Field label="Phone" type="tel" value={edit @draft.phone}/>
      <Field label="Email" type="email" value={edit @draft.email}/>
      <label>"Note" <textarea value={edit @draft.note}></textarea></label>
      <label>
        <input type="checkbox" checked={edit @draft.wants_no_calls}/>
        "They've asked not to be called"
      </label>
      <footer>
        <button type="button" on.click={on.close()}>"Cancel"</button>
        <button class="primary">"Save"</button>
      </footer>
    </form>
  </dialog.Dialog>
}
