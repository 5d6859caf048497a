// Logs a call, so that colleagues don't make it again.
import widgets/dialog
import ../../share/happenings { CallResult }
import ../../src/call_list
import ./history_list { call_label }
import ./layout { Field }

pub view CallDialog(id: Text, name: Text, on.close) {
  <dialog.Dialog aria-label="Log a call" on.close={on.close()}>
    <form
      key={id}
      on.submit={
        await Server.call_list.log_call(id, form)
        on.close()
      }
    >
      <h2>"Call to {name}"</h2>
      <fieldset name="outcome" class="choices">
        <legend>"How did it go?"</legend>
        <div>
          for outcome in CallResult.all {
            <label>
              <input type="radio" name="outcome" value={outcome.name} required/>
              {call_label(outcome)}
            </label>
          }
        </div>
      </fieldset>
      <label>"Note" <textarea name="note"></textarea></label>
      <Field label="Day to call back (optional)" name="call_back" type="date"/>
      <small class="muted">"Leaving this blank clears any earlier day to call back."</small>
      <footer>
        <button type="button" on.click={on.close()}>"Cancel"</button>
        <button class="primary">"Save"</button>
      </footer>
    </form>
  </dialog.Dialog>
}
