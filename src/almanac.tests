import extra/data_table { Query }
import server/scenarios { wait }
import ./archive
import ./board
import ./main { play }
import ./office { Office, Worker }
import ./totals

test "the lists agree with each task's screen, whatever its holder and time zone" with scenarios {
  play(() => {
    team = Office()
    for zone in ["UTC", "Pacific/Auckland"] {
      for holder in [team.bo, team.cy] {
        _ = team.ann.start(team.weekday_plan(), holder, zone: zone)
      }
    }

    wait(27h)
    team.bo.goes_away(2, 9)
    Worker("Di", :staff).declares_holiday(2)
    wait(45h)

    cards = team.ann.client.send(Server.board.mine()).waiting
    rows = team.ann.client.send(Server.archive.search(Query {})).rows
    expect cards.size == 4 and rows.size == 4
    for summary in cards + rows { expect summary == team.ann.sees(summary.id) }

    everyone = team.ann.client.send(Server.totals.by_person())
    expect everyone.map(total => (total.days_off, total.days_away)) == [(3, 2), (1, 0), (0, 0)]
  })
}
