import tasks
import extra/data_table { Query }
import server/access_test { Customer }
import server/request_search
import server/scenarios { anonymous, checkpoint }
import server/two_worlds
import ./account { joined, mailed_code, signed_in }
import ./archive
import ./board
import ./desks
import ./main { play }
import ./model { Closing, Participant, Turn, noon_on, task_with, turn }
import ./office { Office, Worker, march, pass_to }
import ./plans { Plan }
import ./people { id_of, invited }
import ./leading
import ./reset
import ./spells { Spell }
import ./time_off
import ./totals

// This fails if a user can see or change what's another's, or use what's only for staff. It finds
// each export by itself. What the app is meant to share is listed here.
test "each route keeps users apart" with scenarios {
  set_time_limit(5m)
  access_test.run(play, set_up_users, [
    :shared("/_calls/account/join"),
    :shared("/_calls/reset/*"),
    :shared("/_calls/faces/colleagues"),
    :shared_reply("/_calls/time_off/coming"),
    :shared_reply("/_calls/time_off/holidays_from"),
    :shared_reply("/_calls/time_off/away_today"),
    :shared_input("POST /_calls/plans/start", "person"),  // Any colleague can be put on a task.
    :shared_input("POST /_calls/plans/update", "person"),
  ])
}

// The test above lets a `:shared` route send anything. This one plays a scene twice, changing only
// a secret, and fails if any route then sends an outsider something different.
test "only staff can tell what a member's email address is" with scenarios {
  set_time_limit(5m)
  two_worlds.run(play, worlds => {
    (admin, bo, cy) = (signed_in("admin"), Worker("Bo"), Worker("Cy"))
    _ = worlds.secretly_either(
      owner: admin,
      outsiders: [bo.client, anonymous()],
      () => admin.post_call(Server.people.invite("Ann", "ann@example.com", :member)),
      () => admin.post_call(Server.people.invite("Ann", "amy@example.com", :member)),
    )
    make_every_change(bo, cy, "memo")
  })
}

test "nobody who isn't on a task can tell that it exists, not even an admin" with scenarios {
  set_time_limit(5m)
  two_worlds.run(play, worlds => {
    (team, di) = (Office(), Worker("Di"))
    _ = worlds.secretly(
      owner: team.ann.client,
      outsiders: [di.client, signed_in("admin"), anonymous()],
      () => team.ann.client.post_call(Server.plans.start("UTC", team.plan(), pass_to(team.bo))),
    )
    make_every_change(di, team.bo, "memo")
  })
}

// A seed takes 30 seconds. To try all 128, make it a parameter of the test and pass --thorough.
test "no request breaks a rule or panics" with scenarios {
  set_time_limit(5m)
  request_search.run(play, each(0, 1, 2, 3, 4, 5), set_up_for_search)
}

// List what a lower role may use after `except`, so that a route that's added later is refused too.
const only_for_admins = """
  /_calls/people/* except /_calls/people/list /_calls/people/invite /_calls/people/withdraw
  /_calls/people/set_disabled
  """

// This is called for each of two users, on one server. If the test can't make an export work, it
// prints a line to add here, and a release waits for that.
fn set_up_users(name: Str) -> Customer {
  (lead, helper) = (Worker(name), Worker("helper-{name}"))
  (signed_out, admin, (clerk, _)) =
    (joined("old-{name}"), signed_in("admin"), invited("clerk-{name}", :staff))
  expect signed_out.post("/_calls/sign_out", "").status() == 204
  make_every_change(lead, helper, name)
  admin.send(Server.time_off.add_holiday("UTC", march(24)))
  admin.send(Server.time_off.remove_holiday(lead.sees_coming().holidays[0].id))
  admin.send(Server.time_off.add_holiday("UTC", march(25)))
  admin.send(Server.people.invite("new-{name}", "new-{name}@example.com", :member))
  admin.send(Server.people.withdraw(id_of(admin, "new-{name}")))
  Customer {
    people: [lead.client, helper.client],
    staff: [copy admin, copy clerk],
    staff_only: [
      "/_calls/people/*", "/_calls/time_off/add_holiday", "/_calls/time_off/remove_holiday",
    ],
    refused: [(signed_out, "/_calls/account/my_name"), (clerk, only_for_admins)],
    leavers: [(lead.client, admin.new_call(Server.people.set_disabled(lead.id, true)))],
  }
}

// The search can't replay a request that needs a mailed code, or an account that one has opened. So
// this leaves a task to take over, a lead to hand back, an invitation to withdraw and a code to
// use.
fn set_up_for_search(name: Str) -> Customer {
  customer = set_up_users(name)
  (admin, clerk, since) = (customer.staff[0], customer.staff[1], checkpoint())
  lead = Worker { client: customer.people[0], id: id_of(admin, name) }
  departing = Worker("left-{name}")
  plan = Plan {
    title: name,
    notes: "",
    due: march(20),
    participants: [lead.allowed(1), departing.allowed(1)],
  }

  orphan = departing.start(plan, lead)
  departing.disable()
  expect lead.sees(orphan).actions.has(:take_over)

  helper = Worker { client: customer.people[1], id: id_of(admin, "helper-{name}") }
  handed = lead.start(Plan { ..plan, participants: [lead.allowed(1), helper.allowed(1)] }, lead)
  lead.hand_over(handed, helper)

  // Each refusal shows the search a request that works with another sender or another password.
  expect helper.client.send(Server.leading.take_over(lead.version(orphan))) fails e
    and e.kind is :not_found
  admin.send(Server.people.invite("late-{name}", "late-{name}@example.com", :member))
  admin.send(Server.people.invite("spare-{name}", "spare-{name}@example.com", :member))
  spare = id_of(admin, "spare-{name}")
  admin.send(Server.people.set_role(spare, :staff))
  expect clerk.send(Server.people.withdraw(spare)) fails e and e.kind is :forbidden
  code = mailed_code("late-{name}", since)
  expect lead.client.send(Server.reset.set_password(code, "short")) fails e and e.kind is :invalid
  customer
}

// Sends each mutation that needs several of its arguments to agree, which the tests can't guess.
fn make_every_change(lead: Worker, helper: Worker, title: Str) {
  plan = Plan {
    title,
    notes: title,
    due: march(20),
    participants: [lead.allowed(2), helper.allowed(1)],
  }

  (id, finished) = (lead.start(plan, lead), lead.start(plan, lead))
  lead.replan(id, Plan { ..plan, due: march(21) })
  lead.pass(id, helper)
  lead.close(finished)
  lead.reopen(finished)
  lead.close(finished)

  lead.goes_away(22, 23)
  away = lead.sees_coming().absences.first_where(it => it.person.is_me) else never
  lead.client.send(Server.time_off.remove_away(away.id))
  helper.goes_away(2, 3)  // so that Time off has a task to list

  departing = Worker("gone-{title}")
  orphan =
    lead.start(Plan { ..plan, participants: plan.participants + [departing.allowed(1)] }, lead)
  lead.hand_over(orphan, departing)
  departing.disable()
  lead.take_over(orphan)
}

// ## What other people's tasks can cost someone

fn with_bo_going_away() -> State {
  var db = State {}
  db.names.insert("bo", "Bo")
  db.spells.insert("trip", Spell { whose: "bo", first: 2, last: 3, added: noon_on(0) })
  db
}

// Bo holds 400 tasks of 100 KB each.
fn with_bulky_tasks() -> State {
  var db = with_bo_going_away()
  bulky = task_with(List.filled(25, Turn { ..turn("bo", 0), need: "😀".repeat(1_000) }))
  for number in 0..400 { db.add("{number}", bulky) }
  db
}

type TaskList = count | board | search | totals | desks

// Gives how many of Bo's tasks the list has, if it fits in this many bytes.
fn listed_within(memory: Int, list: TaskList, db: State) -> Int {
  (bo, now) = (backend.fake_user("bo"), noon_on(1))
  tasks.isolated(limits: tasks.Limits { memory }, () => match list {
    :count => board.holding_count(bo, db)
    :board => Int(board.mine(bo, db, now).holding.size)
    :search => archive.search(bo, db, now, Query {}).total
    :totals => totals.by_person(bo, db, now)[0].tasks
    :desks => desks.left_behind(bo, db, now, "UTC").sum(desk => desk.count)
  })
}

// Anyone can put someone on a task, and make it as long as they like.
test "each list fits in a fifth of the memory that its reader's tasks take" {
  expect listed_within(8 << 20, each(TaskList.all), with_bulky_tasks()) == 400
}

// Nobody can get rid of a closed task. At this rate, a request has the memory for half a million.
test "a closed task costs each list under 500 bytes, however many people are on it" {
  var db = with_bo_going_away(), task = task_with([turn("bo", 0)])
  task.closing = Closing { outcome: :called_off, day: 0 }
  task.participants += List.filled_by(each(0, 9), i => Participant { person: "{i}", allowance: 1 })
  for number in 0..3_000 { db.add("{number}", task) }

  list = each(TaskList.all)
  expect listed_within(3_000 * 500, list, db) == if list is :search | :totals { 3_000 } else { 0 }
}
