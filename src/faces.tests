import server/scenarios
import ./main { play }
import ./office { Worker, march }
import ./plans { Plan }

test "the twelve people on a full task all have different colors" with scenarios {
  play(() => {
    // Each name's bytes have the same sum, so they all want the same color.
    team = List.filled_by(12, i => Worker("{Char(u8('a' + i))}{Char(u8('z' - i))}"))
    plan = Plan {
      title: "Lease",
      notes: "",
      due: march(7),
      participants: team.map(worker => worker.allowed(1)),
    }

    colors = team[5].sees(team[0].start(plan, team[1])).parts.map(part => part.person.color)
    expect colors[5] == 0 and colors.sorted() == List.filled_by(12, i => Int(i))
  })
}
