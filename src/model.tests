// Tasks for the tests that need no server. Days are numbered from 0, which is January 1, 1970.

pub fn noon_on(day: Int) -> Moment { Moment.epoch() + 24h * day + 12h }

pub fn turn(holder: Str, day: Int, passed_by: Str = "ann") -> Turn {
  Turn { holder, passed_by, ask: :draft, need: "A first go", at: noon_on(day), day }
}

// Ann leads it with an allowance of 1 day. Bo has 3, Cy has 2, and it's due on day 6.
pub fn task_with(turns: [Turn]) -> Task {
  participants = [("ann", 1), ("bo", 3), ("cy", 2)].map(((person, allowance)) => Participant {
    person,
    allowance,
  })

  Task { title: "Lease", notes: "", lead: "ann", zone: "UTC", due: 6, participants, turns }
}
