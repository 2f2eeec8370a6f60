// Follows the example in README.md, so change the two together.
import test_tabs { css, open_tab }
import server/scenarios { becomes_true }
import ./account { join_by_form }
import ./main { play }

test "the example in README.md runs as shown" with scenarios, test_tabs {
  play(() => {
    (ann, bo) = (open_tab("/"), open_tab("/", browser: "private"))
    join_by_form(ann, "Ann")
    join_by_form(bo, "Bo")

    ann.click("New task")
    ann.type("Title", "Lease")
    ann.type("Due date", "2027-03-15")
    ann.type("Add a colleague", "Bo")
    ann.press("enter")
    expect ann.value("Days for Bo") == "2"

    ann.type("Who has it first?", "Bo")
    ann.click("Draft")
    ann.type("What do you need?", "A first go")
    ann.click("Start the task")
    expect ann.is_visible("Bo's move")

    expect becomes_true(5s, () => bo.is_visible("It's your move on 1 task"))
    bo.click("Pass Lease")
    expect bo.is_checked("To Ann")
    bo.click("Review")
    bo.type("What do you need?", "Is this what you meant?")
    bo.click("Pass it")

    expect becomes_true(5s, () => ann.is_visible("Your move"))
    expect ann.texts(css(".move .need")) == ["Is this what you meant?"]
    expect bo.texts(css("#waiting :is(h3, .whose strong)")) == ["Lease", "Ann's move"]
  })
}
