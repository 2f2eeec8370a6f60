import tasks
import test_tabs { css }
import server/scenarios { wait }
import ./main { play }
import ./model { noon_on, task_with, turn }
import ./office { Office, Worker, march }
import ./plans { Plan }

with scenarios, test_tabs

test "all of someone's tasks can be searched, filtered and sorted" {
  play(() => {
    team = Office()
    lease = team.ann.start(team.plan("Lease", march(2)), team.bo)
    team.ann.close(team.ann.start(team.plan("audit", march(9)), team.bo))
    wait(24h)
    _ = team.ann.start(team.plan("Memo", march(3)), team.cy)
    party = team.ann.start(team.plan("Party", march(4)), team.cy)
    wait(24h)
    team.ann.close(party, outcome: :called_off)
    _ = team.bo.start(team.plan("Budget", march(8)), team.bo)
    wait(48h)
    team.ann.close(lease)

    expected: List<(Text, Text)> = [
      ("", "audit Budget Party Memo Lease"),
      ("sort=title", "audit Budget Lease Memo Party"),
      ("sort=-age", "Lease Memo Budget Party audit"),
      ("search=cy+MEM", "Memo"),
    ]
    for (query, titles) in expected {
      expect team.bo.reads("/tasks?{query}", "tbody a").join(" ") == titles
    }

    for i, title in ["Budget", "Memo", "audit", "Lease", "Party"] {
      filtering = Server.archive.search(Query {}.with_filter("outcome", Status.all[i].name, true))
      expect team.bo.client.send(filtering).rows.map(it => it.title) == [title]
    }

    tab = team.bo.client.open_tab("/tasks?search=memo")
    expect tab.texts(css("tbody small, tbody tr > :nth-child(n+3)"))
      == ["With Cy · Led by Ann", "3 days", "Mar 3, 2027", "2 days late"]
    expect Worker("Di").client.open_tab("/tasks").is_visible("You aren't on any tasks yet.")
  })
}

test "a search looks in the title and the names, ignoring accents, but not in the notes or the need" {
  play(() => {
    team = Office()
    _ = team.ann.start(
      Plan { ..team.weekday_plan(), title: "Café lease", notes: "Deposit" },
      team.bo,
    )
    for search in ["CAFE", "cy+lease"] {
      expect team.bo.reads("/tasks?search={search}", "tbody a") == ["Café lease"]
    }

    for search in ["deposit", "first", "lease+di"] {
      expect team.bo.reads("/tasks?search={search}", "tbody a").is_empty()
    }
  })
}

test "the second page starts where the first one ends" {
  play(() => {
    team = Office()
    for day in 1..=27 {
      _ = team.ann.start(team.plan("Task {day}", march(day)), team.bo)
    }

    expect team.bo.reads("/tasks?page=2", "tbody a") == ["Task 2", "Task 1"]
  })
}

// Every run of up to 30 of these letters is a different word, which the search will find.
fn long_title() -> Text { List.filled_by(120, i => "{Char(0x4e00 + i)}").join("") }

fn words_in_title(count: Int) -> Text {
  title = long_title()
  List.filled_by(count, i => Text(title[3 * (i % 90)..].first_chars(1 + i / 90))).join(" ")
}

// Returns how many of 500 tasks were found, or none if the search was refused.
fn found_in_two_seconds(query: Query) -> Int? {
  var db = State {}
  for number in 0..500 {
    db.add("{number}", Task { ..task_with([turn("bo", 0)]), title: long_title() })
  }

  tasks.isolated(limits: tasks.Limits { cpu: :total(2s) }, () => {
    some(search(backend.fake_user("bo"), db, noon_on(1), query).total) catch _ { none }
  })
}

test "a search can have a hundred words, and no more" {
  expect found_in_two_seconds(Query { search: words_in_title(100) }) == 500
  expect found_in_two_seconds(Query { search: words_in_title(each(2_700, 101)) }) is none
}

test "no part of a query can be made long enough to keep the server busy" {
  long = match each("one word", "words", "choices") {
    "one word" => "Ж".repeat(100_000)
    "words" => words_in_title(2_700)
    else => List.filled_by(20_000, i => "outcome:{i.zero_pad(7)}").join(",")
  }

  expect (found_in_two_seconds(Query { search: long }) else 0) == 0
  expect found_in_two_seconds(Query { filter: "{long},outcome:on_time" }) == 500
  expect found_in_two_seconds(Query { sort: long }) == 500
}
