// Where a newcomer came from, with every correction to that.
import calls { Seen }
import locale
import widgets/dialog
import ../../src/corrections { SavedSource, ShownCorrection }
import ../../src/profile { Profile }
import ../../src/sources
import ./layout { Field }
import ./source_parts { SourceOptions }

pub view SourceCard(person: Profile) {
  live decision = calls.deciding_on(person.source)
  var is_correcting = false

  <section class="card stack source">
    <header class="row">
      <h2>"Source"</h2>
      if person.may_correct and not person.is_set_aside {
        <button class="ghost small end" on.click={@is_correcting = true}>"Correct source"</button>
      }
    </header>
    <p class="row">
      <strong>{person.source_name}</strong>
      if not person.corrections.is_empty() { <span class="badge warning">"Corrected"</span> }
    </p>
    for i, correction in person.corrections key i { <CorrectionNote correction={correction}/> }
    if not person.may_correct {
      <small class="muted">"If this is wrong, ask the owner to correct it."</small>
    }
    if @is_correcting {
      <CorrectionDialog person={person} seen={@decision.seen} on.close={@is_correcting = false}/>
    }
  </section>
}

view CorrectionNote(correction: ShownCorrection) {
  <div class="correction">
    <p><del>{correction.was}</del>" → {correction.now}"</p>
    <p class="note">{correction.reason}</p>
    <small class="muted">"{correction.author} · {locale.date_time(correction.at)}"</small>
  </div>
}

view CorrectionDialog(person: Profile, seen: Seen<SavedSource>, on.close) {
  live listed = Server.sources.list()

  <dialog.Dialog aria-label="Correct the source" on.close={on.close()}>
    <form
      on.submit={
        await Server.corrections.correct_source(seen, form)
        on.close()
      }
    >
      <h2>"Correct the source"</h2>
      <p class="muted">
        "The whole team will always be able to see that it was {person.source_name}, and why you changed it."
      </p>
      <label>
        "The right source"
        <select name="source_id" required>
          <option value="">"Choose…"</option>
          <SourceOptions offered={@listed else []}/>
        </select>
      </label>
      <Field label="Why?" name="reason" required autocomplete="off"/>
      <footer>
        <button type="button" on.click={on.close()}>"Cancel"</button>
        <button class="primary">"Save correction"</button>
      </footer>
    </form>
  </dialog.Dialog>
}
