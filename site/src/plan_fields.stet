// The fields of a task's plan, for starting a task and for changing one.
import editing { Draft }
import icons { Icon }
import text_search
import time { Date }
import widgets/combobox
import ../../share/weeks { Week }
import ../../src/faces { Face }
import ../../src/model { Participant }
import ../../src/plans { Plan }
import ../../src/time_off
import ./badges { Named }
import ./layout { Field }
import ./wording

// `people` has everyone who is on the plan or could be added, and `fixed` has the ids of those who
// can't be taken off.
pub view PlanFields(edit plan: Draft<Plan>, start: Date, zone: Str, people: [Face], fixed: [Text]) {
  live addable = people.filter(person => not ids_in(@plan).has(person.id))

  <div class="card stack">
    <div class="title-and-date">
      <Field label="Title" value={edit @plan.title} required/>
      <Field label="Due date" type="date" value={edit @plan.due} required/>
    </div>
    <WeekFields week={edit @plan.week}/>
    <div><label>"Notes (optional)" <textarea value={edit @plan.notes}></textarea></label></div>
  </div>
  <div class="card stack">
    <hgroup>
      <h2>"People and allowances"</h2>
      <p>
        "An allowance is how many working days someone may hold the task, across all their turns."
      </p>
    </hgroup>
    for i, id in ids_in(@plan) key id {
      person = people.first_where(it => it.id == id) else disabled_face(id)
      <div class="participant">
        <Named person={person}/>
        <div class="allowance">
          <input
            type="number"
            min="0"
            aria-label="Days for {person.name}"
            value={edit @plan.participants[i].allowance}
            required
          />
        </div>
        <span class="muted">"days"</span>
        if not fixed.has(id) {
          <button
            type="button"
            class="ghost icon"
            aria-label="Remove {person.name}"
            on.click={_ = @plan.participants.remove(i)}
          >
            <Icon name={icons.x}/>
          </button>
        }
      </div>
    }
    <PersonPicker
      people={@addable}
      on.pick={@plan.participants.push(Draft.of(Participant { person: value.id, allowance: 2 }))}
    />
    <Budget plan={@plan} start={start} zone={zone}/>
  </div>
}

view WeekFields(edit week: Draft<Week>) {
  <fieldset class="week" form-part={edit @week}>
    <legend>"Working week"</legend>
    <Weekday name="Monday" is_worked={edit @week.monday}/>
    <Weekday name="Tuesday" is_worked={edit @week.tuesday}/>
    <Weekday name="Wednesday" is_worked={edit @week.wednesday}/>
    <Weekday name="Thursday" is_worked={edit @week.thursday}/>
    <Weekday name="Friday" is_worked={edit @week.friday}/>
    <Weekday name="Saturday" is_worked={edit @week.saturday}/>
    <Weekday name="Sunday" is_worked={edit @week.sunday}/>
  </fieldset>
}

view Weekday(name: Str, edit is_worked: Draft<Bool>) {
  <label>
    <input type="checkbox" aria-label={name} checked={edit @is_worked}/>
    {name.first_chars(3)}
  </label>
}

// For someone who was disabled after they were picked. They need a row, to be taken off by.
fn disabled_face(id: Str) -> Face {
  Face { id, name: "Disabled account", is_me: false, has_left: true, color: 10 }
}

pub fn ids_in(plan: Draft<Plan>) -> List<Text> {
  plan.participants.map(participant => participant.person.text())
}

view PersonPicker(people: [Face], on.pick: Face) {
  var typed = ""
  live matches = people.filter(person => text_search.contains(person.name, @typed))

  <combobox.Combobox
    aria-label="Add a colleague"
    placeholder="Add a colleague…"
    text={@typed}
    options={@matches}
    mode={:auto_highlight}
    no_options="Nobody else was found. Colleagues are listed once they've joined."
    on.input={@typed = value}
    on.pick={
      @typed = ""
      on.pick(value)
    }
  >
    view row(person) { <Named person={person}/> }
  </combobox.Combobox>
}

// Warns a lead whose plan would be late even if everyone kept to it.
view Budget(plan: Draft<Plan>, start: Date, zone: Str) {
  live holidays = Server.time_off.holidays_from(zone, start)

  (some(due), some(week), some(days_off)) =
    (plan.due.value(), plan.week.value(), @holidays) else return

  if due < start { return }

  available = week.count_working(start.day_number(), due.day_number(), days_off)
  allowed = plan.participants.sum(participant => participant.allowance.value() else 0)

  <p class="alert budget" class.warning={allowed > available}>
    "The allowances come to {wording.days(allowed)}, out of {available.with_noun("working day", "working days")} from start to due date."
    if allowed > available { " It could be late without anyone going over." }
  </p>
}
