// Each claim is about one change or one reply. This plays whole days on the real server and on a
// plain list, so it also notices a fair call that's refused, or is saved wrongly.
import calls { Edit }
import time { Date }
import server/scenarios { kill, start, wait }
import ../share/details { Details }
import ./main { play }
import ./scenes { TestStudio, days_ago, open_studio }
import ./studio { Timing }

// There are few choices of each thing, so that steps often meet.
type Few = Int where 0 <= it <= 4
type Origin = flyer | radio
data Typed { is_jo: Bool, has_phone: Bool, wants_no_calls: Bool }
data Arrival { typed: Typed, origin: Origin, age: Few }

type Deed =
  | retype(Typed)
  | join
  | decline
  | call
  | call_back(Few)
  | correct
  | set_aside
  | bring_back

type Step = enter(Arrival) | deed(Few, Deed) | keep(Few, Few) | set_span(Few) | next_day | restart
type Steps = List<Step> where 8 <= it.size <= 20

data Person {
  id: Text,
  typed: Typed,
  origins: List<Origin>,
  first_day: Int,
  joined_day: Int? = none,
  called_day: Int? = none,
  call_back_day: Int? = none,
  declined_day: Int? = none,
  is_aside: Bool = false,
}

data Model { people: List<Person> = [], today: Int = 0, span: Int = 30, notice: Int = 7 }

test "the server agrees with a plain list of newcomers" (
  first: Arrival,
  second: Arrival,
  steps: Steps,
) with scenarios {
  set_time_limit(5m)
  play(() => {
    desk = open_studio()
    var model = Model {}
    opening: List<Step> = [:set_span(2), :enter(first), :enter(second)]
    for step in opening + steps {
      model.take_step(desk, step)
      model.check_comparison(desk)
      model.check_call_list(desk)
      model.check_corrections(desk)
    }
  })
}

fn Model.take_step(edit self, desk: TestStudio, step: Step) {
  match step {
    :enter(Arrival { typed, origin, age }) => {
      first_day = @today - age
      (details, source_id) = (typed.details(), origin.id(desk))
      if @entries_of(typed) > 0 {
        expect desk.enter_details(details, source_id, -first_day) fails e and e.kind is :invalid
      } else {
        id = desk.enter_details(details, source_id, -first_day)
        @people.push(Person { id, typed, origins: [origin], first_day })
      }
    }
    :deed(choice, deed) => {
      index = choice % @people.size
      expected = @after(@people[index], deed)
      if expected is some(changed) {
        send(desk, @people[index], deed, @today)
        @people[index] = changed
      } else {
        expect send(desk, @people[index], deed, @today) fails e and e.kind is :invalid
      }
    }
    :keep(kept_choice, duplicate_choice) => {
      (kept, duplicate) = (kept_choice % @people.size, duplicate_choice % @people.size)
      if @people[kept].kept_over(@people[duplicate]) is some(changed) {
        desk.set_aside(@people[duplicate].id, keep: @people[kept].id)
        @people[kept] = changed
        @people[duplicate].is_aside = true
      } else {
        expect desk.set_aside(@people[duplicate].id, keep: @people[kept].id) fails e
          and e.kind is :invalid
      }
    }
    :set_span(extra_days) => {
      (was, chosen) =
        (Timing { span: @span, notice: @notice }, Timing { span: extra_days + 1, notice: 2 })
      _ = desk.owner.send(Server.studio.set_timing(Edit.of(was, chosen)))
      (@span, @notice) = (chosen.span, chosen.notice)
    }
    :next_day => {
      wait(24h)
      @today += 1
    }
    :restart => {
      kill()
      start([])
    }
  }
}

fn send(desk: TestStudio, person: Person, deed: Deed, today: Int) {
  id = person.id
  match deed {
    :retype(typed) => _ = desk.edit_details(id, person.typed.details(), typed.details())
    :join => desk.record(id, :joined, -today)
    :decline => desk.record(id, :declined, -today)
    :call => desk.log_call(id, :no_answer)
    :call_back(days) => desk.log_call(id, :spoke, call_back: days_ago(-today - days))
    :correct => desk.correct(id, person.origin().other().id(desk), "Misheard")
    :set_aside => desk.set_aside(id)
    :bring_back => desk.bring_back(id)
  }
}

// What the deed makes of this person, or none if it has to be refused.
fn Model.after(self, person: Person, deed: Deed) -> Person? {
  match deed {
    :retype(typed)
      if person.is_aside and typed.wants_no_calls and not person.typed.wants_no_calls => none
    :retype(typed) if person.is_aside or @entries_of(typed, but: person.id) == 0 => Person {
      ..person,
      typed,
    }
    :bring_back if @entries_of(person.typed, but: person.id) == 0 => Person {
      ..person,
      is_aside: false,
    }
    _ if person.is_aside => none
    :join if person.joined_day is none => Person { ..person, joined_day: @today }
    :decline if person.is_undecided() => Person { ..person, declined_day: @today }
    :call => Person { ..person, called_day: @today, call_back_day: none }
    :call_back(days) if days > 0 => Person {
      ..person,
      called_day: @today,
      call_back_day: @today + days,
    }
    :correct => Person { ..person, origins: person.origins + [person.origin().other()] }
    :set_aside => Person { ..person, is_aside: true }
    else => none
  }
}

// What this person's entry becomes when it's the one that's kept, or none if that has to be
// refused.
fn Person.kept_over(self, duplicate: Person) -> Person? {
  if @id == duplicate.id or @is_aside or duplicate.is_aside { return none }
  var kept = copy self
  if duplicate.typed.wants_no_calls { kept.typed.wants_no_calls = true }
  if @is_undecided() and duplicate.declined_day is some(day) {
    if day < @first_day { return none }
    kept.declined_day = day
  }

  if @joined_day is none and duplicate.joined_day is some(day) {
    if day < (@declined_day else @first_day) { return none }
    kept.joined_day = day
  }

  kept
}

fn Model.entries_of(self, typed: Typed, but: Str = "") -> Int {
  @people.count(it => {
    it.id != but
      and not it.is_aside
      and it.typed.is_jo == typed.is_jo
      and it.typed.has_phone
      and typed.has_phone
  })
}

// ## What the screens have to be sent

fn Model.check_comparison(self, desk: TestStudio) {
  rows = desk.ann.send(Server.comparison.of_sources(none, :all_time)).sources
  for origin in Origin.all {
    counted = @people.filter(
      it => not it.is_aside and it.origin() == origin and it.first_day + @span <= @today
    )
    joined = counted.count(it => it.joined_day is some(day) and day <= it.first_day + @span)
    shown = rows
      .filter(row => row.id == origin.id(desk))
      .map(row => "{row.tally.joined} of {row.tally.counted}")
    expect shown == ["{joined} of {counted.size}"]
  }
}

fn Model.check_call_list(self, desk: TestStudio) {
  callable = @people
    .filter(it => it.is_undecided() and not it.is_aside and not it.typed.wants_no_calls)
    .sorted_by(it => it.first_day)
  var to_call = List<(Text, Int?)>(), waiting = List<(Text, Int?)>()
  for person in callable {
    card = (person.id, person.call_back_day)
    is_nearing_end = @today <= person.first_day + @span <= @today + @notice
    if person.call_back_day is some(day) and day <= @today {
      to_call.push(card)
    } else if is_nearing_end and (person.call_back_day is not none or person.called_day == @today) {
      waiting.push(card)
    } else if is_nearing_end {
      to_call.push(card)
    }
  }

  list = desk.ann.send(Server.call_list.current())
  expect list.to_call.map(it => (it.id, it.call_back.map(day_of))) == to_call
  expect list.called_or_waiting.map(it => (it.id, it.call_back.map(day_of))) == waiting
  expect desk.ann.send(Server.call_list.count()) == list.to_call.size
}

fn Model.check_corrections(self, desk: TestStudio) {
  oldest_first = desk.ann.send(Server.corrections.log()).reversed()
  for person in @people {
    shown = oldest_first.filter(it => it.lead_id == person.id).map(it => it.correction)
    names = person.origins.map(it => Text(it.name))
    expect shown.map(it => it.was.lower_ascii()) == names[..names.size - 1]
    expect shown.map(it => it.now.lower_ascii()) == names[1..]
  }
}

fn day_of(date: Date) -> Int { time.days_between(days_ago(0), date) }

fn Typed.details(self) -> Details {
  Details {
    name: if @is_jo { "Jo Li" } else { "Al Li" },
    phone: if @has_phone { "5551234567" } else { "" },
    wants_no_calls: @wants_no_calls,
  }
}

fn Origin.id(self, desk: TestStudio) -> Text {
  if self is :flyer { desk.flyer } else { desk.radio }
}

fn Origin.other(self) -> Origin {
  if self is :flyer { :radio } else { :flyer }
}

fn Person.origin(self) -> Origin { @origins[@origins.size - 1] }

fn Person.is_undecided(self) -> Bool { @joined_day is none and @declined_day is none }
