// Records that someone visited, joined or declined.
import icons { Icon }
import time { Date }
import widgets/dialog
import widgets/toasts
import ../../share/happenings { Milestone }
import ../../src/dates
import ./layout { Field }

pub table milestone_label(milestone: Milestone) -> Str {
  :visited  => "Visited"
  :joined   => "Joined"
  :declined => "Declined"
}

pub view MilestoneIcon(milestone: Milestone) {
  match milestone {
    :visited => <Icon name={icons.footprints}/>
    :joined => <Icon name={icons.circle_check}/>
    :declined => <Icon name={icons.circle_x}/>
  }
}

pub view RecordDialog(id: Text, name: Text, milestone: Milestone, today: Date, on.close) {
  <dialog.Dialog aria-label="Record a date" on.close={on.close()}>
    <form
      key="{id} {milestone.name}"
      on.submit={
        // allow(unchecked-edit): The form only suggests today's date.
        await Server.dates.record(id, milestone, form)
        toasts.show("Saved that {name} {milestone.name}.", kind: :success)
        on.close()
      }
    >
      <h2>"{name} {milestone.name}"</h2>
      <Field label="On which day?" name="day" type="date" value={today} required/>
      <footer>
        <button type="button" on.click={on.close()}>"Cancel"</button>
        <button class="primary" autofocus>"Save"</button>
      </footer>
    </form>
  </dialog.Dialog>
}
