// Starting a task: its plan, and its first move.
import editing { Draft }
import icons { Icon }
import locale
import router
import time
import ../../share/weeks
import ../../src/faces { Face }
import ../../src/model { Participant }
import ../../src/plans { Plan }
import ../../src/time_off
import ./layout { Shell }
import ./pass_form { NeedFields }
import ./plan_fields { PlanFields, ids_in }
import ./wording

pub view NewTaskLink() {
  <a class="button primary" href="/new"><Icon name={icons.plus}/>"New task"</a>
}

view NewTaskScreen() at "/new" in Shell {
  live people = await Server.faces.colleagues()

  <title>"New task"</title>
  <main class="flow narrow">
    <hgroup>
      <h1>"New task"</h1>
      <p>"You'll be its lead. Only the people on it can see it."</p>
    </hgroup>
    if @people.first_where(person => person.is_me) is some(me) {
      <NewTaskForm people={@people} me={me}/>
    }
  </main>
}

view NewTaskForm(people: [Face], me: Face) {
  var draft = Draft<Plan>.blank().preset((edit plan) => {
    plan.participants.set([Participant { person: me.id, allowance: 1 }])
    plan.week.set(weeks.monday_to_friday)
  })

  var today = locale.local_date(Clock.now()) else time.date(Clock.now())
  var zone = locale.zone_name() else "UTC"
  live away = Server.time_off.away_today(@zone)

  <form
    class="stack"
    edits={edit @draft}
    key={1}
    on.submit={
      id = await Server.plans.start(@zone, form)
      router.replace("/tasks/{id}")
    }
  >
    <PlanFields plan={edit @draft} start={@today} zone={@zone} people={people} fixed={[me.id]}/>
    <div class="card stack">
      <h2>"The first move"</h2>
      <div>
        <label>
          "Who has it first?"
          <select name="to" required>
            <option value="">"Choose…"</option>
            for person in people if ids_in(@draft).has(person.id) {
              mark: Text = if wording.away(@away, person) is some(words) {
                " · {words}"
              } else {
                ""
              }
              <option value={person.id}>"{person.name}{mark}"</option>
            }
          </select>
        </label>
      </div>
      <NeedFields/>
    </div>
    <footer>
      <button type="button" on.click={router.push("/")}>"Cancel"</button>
      <button class="primary">"Start the task"</button>
    </footer>
  </form>
}
