// The owner's way to take a duplicate or a mistake out of the figures, and to undo that.
import widgets/dialog
import ../../src/corrections
import ./layout { Field }

pub view SetAsideButton(id: Text, is_set_aside: Bool) {
  var is_asking = false

  if is_set_aside {
    <button on.click={await Server.corrections.bring_back(id)}>"Bring back"</button>
  } else {
    <button class="ghost" on.click={@is_asking = true}>"Set aside…"</button>
  }
  if @is_asking {
    <dialog.Dialog aria-label="Set this entry aside" on.close={@is_asking = false}>
      <form
        on.submit={
          await Server.corrections.set_aside(id, form)
          @is_asking = false
        }
      >
        <h2>"Set this entry aside"</h2>
        <p class="muted">
          "This is for a duplicate or a mistake, and takes it out of every figure. If they said no, record that they declined instead."
        </p>
        <Field label="Why?" name="reason" required autocomplete="off"/>
        <footer>
          <button type="button" on.click={@is_asking = false}>"Cancel"</button>
          <button class="primary">"Set aside"</button>
        </footer>
      </form>
    </dialog.Dialog>
  }
}
