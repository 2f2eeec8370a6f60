// The people and the task that most scenes begin with. A scene starts on Monday, March 1, 2027.
import calls { Edit, Seen }
import test_tabs { BrowserTab, css }
import time { Date }
import server/scenarios { TestClient }
import ../share/weeks
import ./access { Version }
import ./account { signed_in }
import ./closing
import ./leading
import ./model { Outcome, Participant }
import ./moves { Pass }
import ./people { invited }
import ./plans { Plan }
import ./roles { Role }
import ./summaries { Summary }
import ./time_off { Coming }

pub data Worker { client: TestClient, id: Text }
pub data Office { ann: Worker, bo: Worker, cy: Worker }

pub fn Worker.new(name: Str, role: Role = :member) -> Worker {
  (client, id) = invited(name, role)
  Worker { client, id }
}

pub fn Office.new() -> Office {
  Office { ann: Worker("Ann"), bo: Worker("Bo"), cy: Worker("Cy") }
}

// The admin does these three.
pub fn Worker.set_disabled(self, is_disabled: Bool) {
  signed_in("admin").send(Server.people.set_disabled(@id, is_disabled))
}

pub fn Worker.disable(self) { @set_disabled(true) }
pub fn Worker.enable(self) { @set_disabled(false) }

pub fn date(year: Int, month: Int, day: Int) -> Date {
  Date.of(year, month, day) else panic("there's no such date")
}

pub fn march(day: Int) -> Date { date(2027, 3, day) }

pub fn Worker.allowed(self, allowance: Int) -> Participant {
  Participant { person: @id, allowance }
}

// Ann has an allowance of 1 day, Bo has 3 and Cy has 2. Every day is a working day.
pub fn Office.plan(self, title: Str = "Lease", due: Date = march(7)) -> Plan {
  Plan { title, notes: "", due, participants: [@ann.allowed(1), @bo.allowed(3), @cy.allowed(2)] }
}

pub fn Office.allowing(self, ann: Int = 1, bo: Int = 3, cy: Int = 2, due: Date = march(7)) -> Plan {
  Plan { ..@plan(due: due), participants: [@ann.allowed(ann), @bo.allowed(bo), @cy.allowed(cy)] }
}

// It's worked on from Monday to Friday, and is due on March 12.
pub fn Office.weekday_plan(self, bo: Int = 3) -> Plan {
  Plan { ..@allowing(ann: 5, bo: bo, cy: 1, due: march(12)), week: weeks.monday_to_friday }
}

pub fn Office.without_cy(self, plan: Plan) -> Plan {
  Plan { ..plan, participants: plan.participants.filter(it => it.person != @cy.id) }
}

pub fn pass_to(holder: Worker) -> Pass { Pass { to: holder.id, ask: :draft, need: "A first go" } }

// Returns the new task's id.
pub fn Worker.start(self, plan: Plan, holder: Worker, zone: Str = "UTC") -> Text {
  @client.send(Server.plans.start(zone, plan, pass_to(holder)))
}

pub fn Worker.sees(self, id: Str) -> Summary { @client.send(Server.summaries.one(id)) }

pub fn Worker.version(self, id: Str) -> Seen<Version> { Seen.of(@sees(id).version) }

pub fn Worker.pass(self, id: Str, holder: Worker) {
  @client.send(Server.moves.pass(@version(id), pass_to(holder)))
}

pub fn Worker.close(self, id: Str, outcome: Outcome = :finished) {
  @client.send(Server.closing.close(@version(id), outcome))
}

pub fn Worker.reopen(self, id: Str) { @client.send(Server.closing.reopen(@version(id))) }

pub fn Worker.hand_over(self, id: Str, heir: Worker) {
  @client.send(Server.leading.hand_over(@version(id), heir.id))
}

pub fn Worker.take_over(self, id: Str) { @client.send(Server.leading.take_over(@version(id))) }

pub fn Worker.replan(self, id: Str, plan: Plan) {
  _ = @client.send(Server.plans.update(id, Edit.of(@client.send(Server.plans.one(id)), plan)))
}

// This is sent from a device in UTC.
pub fn Worker.adds_spell(self, first: Date, last: Date) {
  @client.send(Server.time_off.add_away("UTC", first, last))
}

// These two take days in March.
pub fn Worker.goes_away(self, first: Int, last: Int) { @adds_spell(march(first), march(last)) }

pub fn Worker.declares_holiday(self, day: Int) {
  @client.send(Server.time_off.add_holiday("UTC", march(day)))
}

pub fn Worker.sees_coming(self) -> Coming { @client.send(Server.time_off.coming("UTC")) }

pub fn Office.turns_each(self, id: Str) -> List<Int> { @ann.sees(id).parts.map(part => part.turns) }

pub fn Office.days_each(self, id: Str) -> List<Int> {
  @ann.sees(id).parts.map(part => part.share.days)
}

// Opens a screen just long enough to read part of it, since an open tab makes long waits slow.
pub fn Worker.reads(self, address: Str, selector: Str) -> List<Text> {
  tab = @client.open_tab(address)
  texts = tab.texts(css(selector))
  tab.close()
  texts
}

// Each row of the screen's table, without its first cell.
pub fn figures(tab: BrowserTab) -> List<Text> {
  List.filled_by(tab.count(css("tbody tr")), row => {
    tab.texts(css("tbody tr:nth-child({row + 1}) > :not(:first-child)")).join(" ")
  })
}

pub fn style_of(tab: BrowserTab, selector: Str) -> Text {
  (tab.attribute(css(selector), "style") else "").replace(" ", "").replace(";", "")
}
