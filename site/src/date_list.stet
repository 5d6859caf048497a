// A newcomer's dates, and the buttons that add to them or mend them.
import editing { Draft }
import icons { Icon }
import locale
import time { Date }
import widgets/dialog
import ../../share/happenings { Milestone, Status }
import ../../src/dates
import ../../src/profile { Profile, Step }
import ./history_list { noun }
import ./layout { Field }
import ./record_dialog { MilestoneIcon, RecordDialog, milestone_label }

pub view DateList(person: Profile) {
  var recording: Milestone? = none

  <section class="dates stack">
    <header class="row">
      <h2>"Dates"</h2>
      <div class="row end">
        for milestone in Milestone.all
            if not person.is_set_aside and can_follow(milestone, person.status) {
          <button on.click={@recording = milestone}>
            <MilestoneIcon milestone={milestone}/>"Record {noun(milestone)}"
          </button>
        }
      </div>
    </header>
    <ol class="list" tabindex="-1">
      <FirstContactRow id={person.id} day={person.first_contact} is_locked={person.is_set_aside}/>
      for step in person.steps key "{step.milestone.name} {step.day}" {
        <StepRow id={person.id} step={step} is_locked={person.is_set_aside}/>
      }
    </ol>
    if @recording is some(milestone) {
      <RecordDialog
        id={person.id}
        name={person.details.name}
        milestone={milestone}
        today={person.today}
        on.close={@recording = none}
      />
    }
  </section>
}

table can_follow(milestone: Milestone, status: Status) -> Bool {
  :visited | _          => true
  _        | :undecided => true
  :joined  | :declined  => true
  _        | _          => false
}

view StepRow(id: Text, step: Step, is_locked: Bool) {
  live what = "the {noun(step.milestone)} on {locale.date(step.day)}"

  <li>
    <MilestoneIcon milestone={step.milestone}/>
    <div>
      {milestone_label(step.milestone)} <small>"{locale.date(step.day)} · day {step.age}"</small>
    </div>
    <button
      class="ghost small"
      disabled={is_locked}
      aria-label="Remove {@what}"
      on.click={
        if await dialog.confirm(
          "Remove {@what}?",
          detail: "The history will show that you did.",
          accept: "Remove it",
          is_destructive: true,
        ) {
          await Server.dates.take_back(id, step.milestone, step.day)
        }
      }
    >
      "Remove"
    </button>
  </li>
}

view FirstContactRow(id: Text, day: Date, is_locked: Bool) {
  var is_moving = false

  <li>
    <Icon name={icons.flag}/>
    <div>"First contact" <small>"{locale.date(day)} · day 0"</small></div>
    <button
      class="ghost small"
      disabled={is_locked}
      aria-label="Change the first contact"
      on.click={@is_moving = true}
    >
      "Change"
    </button>
    if @is_moving {
      <FirstContactDialog id={id} day={day} on.close={@is_moving = false}/>
    }
  </li>
}

view FirstContactDialog(id: Text, day: Date, on.close) {
  var draft = Draft.of(day)

  <dialog.Dialog aria-label="First contact" on.close={on.close()}>
    <form
      edits={edit @draft}
      key={id}
      on.submit={
        await Server.dates.move_first_contact(id, form)
        on.close()
      }
    >
      <h2>"First contact"</h2>
      <p class="muted">
        "Their span starts on this day, so changing it can change the comparison."
      </p>
      <Field label="On which day?" type="date" value={edit @draft} required/>
      <footer>
        <button type="button" on.click={on.close()}>"Cancel"</button>
        <button class="primary">"Save"</button>
      </footer>
    </form>
  </dialog.Dialog>
}
