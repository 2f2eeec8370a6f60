import calls { Seen }
import test_tabs
import server/saved_state
import server/scenarios { wait }
import ./closing
import ./main { play }
import ./model { noon_on, task_with, turn }
import ./office { Office, Worker, march }
import ./plans { Plan }

with scenarios, test_tabs

test "the history says who made each pass, whose turn it began, and how long that lasted" {
  play(() => {
    team = Office()
    id = team.ann.start(team.plan(), team.bo, zone: "Asia/Tokyo")
    wait(48h)
    team.bo.pass(id, team.cy)
    team.ann.pass(id, team.bo)
    wait(24h)
    team.ann.close(id)
    team.ann.reopen(id)
    expect team.cy.reads("/tasks/{id}", ".history :is(.deed, small)")
        .map(line => line.replace("\u{202f}", " "))
      == [
        "Ann reopened it",
        "Mar 4, 2027, 6:00 PM · 0 days in Ann's turn",
        "Ann finished it",
        "Mar 4, 2027, 6:00 PM",
        "Ann moved it from Cy to Bo, for a draft",
        "Mar 3, 2027, 6:00 PM · 1 day in Bo's turn",
        "Bo passed it to Cy, for a draft",
        "Mar 3, 2027, 6:00 PM · 0 days in Cy's turn",
        "Ann started it with Bo, for a draft",
        "Mar 1, 2027, 6:00 PM · 2 days in Bo's turn",
      ]
  })
}

test "a lead can't change the plan without everyone seeing what changed" {
  play(() => {
    team = Office()
    id = team.ann.start(team.plan(), team.ann)
    participants = [team.ann.allowed(9), team.bo.allowed(3), Worker("Di").allowed(1)]
    team.ann.replan(id, Plan { title: "Sublease", notes: "No rush", due: march(20), participants })
    expect team.bo.reads("/tasks/{id}", "h1, .notes, .quote")
      == ["Sublease", "No rush", "A first go"]
    expect team.bo.reads("/tasks/{id}", ".deed").reversed() == [
      "Ann started it",
      "Ann changed the title from “Lease”",
      "Ann edited the notes",
      "Ann moved the due date from Mar 7, 2027 to Mar 20, 2027",
      "Ann changed Ann's allowance from 1 to 9 days",
      "Ann added Di, with 1 day",
      "Ann took Cy off the task",
    ]
  })
}

test "a reopening is shown as one, and not as a task that was picked up days ago" {
  play(() => {
    team = Office()
    id = team.ann.start(team.plan(), team.ann)
    team.ann.close(id)
    wait(72h)
    team.ann.reopen(id)
    expect team.bo.reads("/tasks/{id}", ".deed")
      == ["Ann reopened it", "Ann finished it", "Ann started it"]
    expect team.bo.reads("/tasks/{id}", ".move small")
      == ["Reopened, after being closed 3 days ago"]
  })
}

// ## Against a diary that's kept as things happen

type Person = ann | bo | cy

type Step =
  | holder_passes(Person)
  | lead_passes(Person)
  | hand_over(Person)
  | close_or_reopen
  | midnight

test "the history says what was done, in the order that it was done" (steps: List<Step>) {
  var db = State {}, diary: List<Text> = ["ann started it"]
  for person in Person.all { db.names.put(person.name, person.name) }
  db.add("lease", task_with([turn("ann", 0)]))
  var lead = Person.ann
  var holder = Person.ann
  var have_held = Set.of([Person.ann])
  var is_open = true
  var day = 0
  for step in steps {
    who = if step is :holder_passes(_) { holder } else { lead }
    user = backend.fake_user(who.name)
    var tx = saved_state.fake_tx(who.name, noon_on(day), 0), task = access.task(db, user, "lease")
    seen = Seen.of(access.Version { id: "lease", revision: task.revision })
    match step {
      :holder_passes(to) | :lead_passes(to) => if is_open and to != holder {
        db.save("lease", Task {
          ..task,
          turns: task.turns + [turn(to.name, day, passed_by: who.name)],
        })

        deed: Text = if who == holder {
          "passed it to {to.name}, for a draft"
        } else if who != to {
          "moved it from {holder.name} to {to.name}, for a draft"
        } else if have_held.has(to) {
          "took it back"
        } else {
          "took it from {holder.name}"
        }

        diary.push("{who.name} {deed}")
        holder = to
      }
      :hand_over(to) => if is_open and to != lead {
        task.record([:new_lead(to.name)], who.name, tx.now)
        db.save("lease", Task { ..task, lead: to.name })
        diary.push("{who.name} made {to.name} the lead")
        lead = to
      }
      :close_or_reopen if is_open => {
        closing.close(user, edit db, edit tx, seen, :finished)
        diary.push("{who.name} finished it")
        is_open = false
      }
      :close_or_reopen => {
        closing.reopen(user, edit db, edit tx, seen)
        diary.push("{who.name} reopened it")
        (is_open, holder) = (true, lead)
      }
      :midnight => day += 1
    }

    have_held.add(holder)
    expect of_task(user, db, noon_on(day), "lease").map(it => "{it.by.name} {it.deed}") == diary
  }
}
