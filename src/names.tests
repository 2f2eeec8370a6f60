import calls { Edit }
import test_tabs { open_tab }
import server/scenarios { TestClient, anonymous, checkpoint }
import ../share/joining { anyone_may_join }
import ./account { join_by_form, joined, mailed_code, post_join, signed_in }
import ./main { play }
import ./people { invited }

test "someone can change their name, but no two people can share one" with scenarios, test_tabs {
  play(() => {
    (_, tab) = (joined("bo"), open_tab("/account"))
    join_by_form(tab, "ann")
    tab.type("Name", " BO ")
    tab.click("Change name")
    expect tab.screen().contains("Someone already has that name.")
    tab.type("Name", "Cy")
    tab.click("Change name")
    expect signed_in("ann").send(Server.account.my_name()) == "Cy"

    inviting = Server.people.invite("cy", "cy@example.com", :member)
    expect signed_in("admin").send(inviting) fails e and e.field == "name"
    if anyone_may_join {
      newcomer = open_tab("/", browser: "phone")
      join_by_form(newcomer, "cy")
      expect newcomer.screen().contains("Someone already has that name.")
      newcomer.type("Name", "Cy Young")
      newcomer.click("Join")
      expect newcomer.is_visible("Nobody is waiting on you")
    }
  })
}

test "nobody can pose as a colleague by a name that only differs invisibly" with scenarios {
  play(() => {
    (_, (mal, _)) = (invited("Ann Lee"), invited("Mal"))
    for disguise in ["Ann  Lee", "Ann\u{a0}Lee", "Ann Lee\u{200b}", "\u{202e}eeL nnA", "\u{3164}"] {
      expect mal.send(Server.account.rename(Edit.of("Mal", disguise))) fails e and e.field == "name"
    }
  })
}

type Route = renaming | inviting | joining

// The client takes the name, or else Di is invited or joins with it. Gives the reason if it's
// refused.
fn refusal_of(name: Str, route: Route, client: TestClient) -> Text? {
  (wanted, since) = (UserName.of(name) else never, checkpoint())
  match route {
    :renaming =>
      _ = client.send(Server.account.rename(Edit.of(client.send(Server.account.my_name()), wanted)))
    :inviting => signed_in("admin").send(Server.people.invite(wanted, "di@example.com", :member))
    :joining => {
      _ = post_join("di", none)
      code = mailed_code("di", since)
      anonymous().send(Server.account.join(wanted, "di@example.com", "a-password", code))
    }
  } catch e {
    expect e.field == "name"
    return e.message
  }

  none
}

fn routes() -> List<Route> {
  Route.all.filter(route => anyone_may_join or route is not :joining)
}

test "a name with a symbol, or with no letter or digit, is refused with the reason" with scenarios {
  play(() => {
    (_, (cy, _)) = (invited("Ann"), invited("Cy"))
    name = each("Ann\u{fffc}", "Di\u{1d159}", "Cy 😀", "Cy ❤\u{fe0f}", "1\u{fe0f}\u{20e3}", "...")
    expect refusal_of(name, each(routes()), cy)?.contains("no symbols or emoji") == true
  })
}

test "a name is only called invisible if it would do without what's invisible in it"
    with scenarios {
  play(() => {
    (_, (cy, _)) = (invited("Ann"), invited("Cy"))
    for (name, reason) in [
      ("Ann\u{200b}", "That has an invisible character."),
      ("Ann\u{200b}😀", "A name needs a letter or a digit."),
      ("Ann\tLee", "A name needs a letter or a digit."),
      ("\u{301}Cy", "A name needs a letter or a digit."),
      ("A n n", "Someone already has that name."),
    ] {
      expect refusal_of(name, :renaming, cy)?.starts_with(reason) == true
    }
  })
}

test "a name can have accents, digits and punctuation, in any script" with scenarios {
  play(() => {
    (_, (cy, _)) = (invited("Ann"), invited("Cy"))
    name = each("Anna", "Ánn", "O'Neil-Smith", "J. R. 2", "प्रिया")
    expect refusal_of(name, each(routes()), cy) is none
  })
}

test "a name that only differs in its spaces or its kind of i is taken" with scenarios {
  play(() => {
    (ann_lee, cy) = (invited("Lee").0, invited("Cy").0)
    expect refusal_of("Ann Lee", :renaming, ann_lee) is none
    others: List<UserName> = ["Ann", "山田 太郎", "Yılmaz"]
    for i, other in others {
      signed_in("admin").send(Server.people.invite(other, "other{i}@example.com", :member))
    }

    route = each(routes())
    name = each("An\u{200a}n", "AnnLee", "山田太郎", "YILMAZ", "Yilmaz")
    expect refusal_of(name, route, cy)?.starts_with("Someone already has that name.") == true
    expect refusal_of("AnnLee", :renaming, ann_lee) is none
  })
}

fn may_take(name: Str, beside: Str) -> Bool {
  var db = State {}
  db.names.put("ann", UserName.of(beside) else never)
  set_name(edit db, "mal", UserName.of(name) else return false) catch _ { return false }
  true
}

// Every character that's drawn as a gap, or isn't drawn.
fn unseen_chars() -> List<Char> {
  var found = List<Char>()
  for code in u32(0)..0xe1000 {
    char = Char.of(code) else continue
    is_gap =
      unicode.category(char) is :control | :space_separator | :line_separator | :paragraph_separator
    if is_gap or unicode.is_default_ignorable(char) or char == '\u{2800}' { found.push(char) }
  }

  found
}

test "no unseen character makes a name, or makes one different" {
  for unseen in unseen_chars() {
    for name in ["{unseen}", "{unseen}Ann Lee", "Ann {unseen}Lee", "Ann Lee{unseen}"] {
      expect not may_take(name, beside: "Ann Lee")
    }
  }
}

// Every character, apart from most of those in the three categories that are huge.
fn sample_chars() -> List<Char> {
  var found = List<Char>()
  for code in u32(0)..=0x10ffff {
    char = Char.of(code) else continue
    is_common = unicode.category(char) is :other_letter | :private_use | :unassigned
    if not is_common or code % 211 == 0 { found.push(char) }
  }

  found
}

test "a name needs a letter or a digit, and has only those, letters' marks, spaces and punctuation" {
  set_time_limit(2m)
  var misjudged = List<Text>()
  for char in sample_chars() {
    label = if unicode.is_default_ignorable(char) { "" } else { unicode.category(char).label }
    is_enough = label.starts_with("L") or label == "Nd"
    goes_anywhere = is_enough or label.starts_with("P") or label == "Zs"
    is_mark = label.starts_with("M")
    for (name, is_right) in [
      ("{char}", is_enough),
      ("A{char}b", goes_anywhere or is_mark),
      ("A 1{char}", goes_anywhere),
      ("{char}A", goes_anywhere),
    ] {
      if may_take(name, beside: "Someone Else") != is_right { misjudged.push(name) }
    }
  }

  expect misjudged == []
}

// Each row has ways of writing the same letter.
table Letter | forms: Str {
  i          | "i I ı İ I\u{307} ｉ Ｉ"
  i_acute    | "í Í ı\u{301} I\u{301}"
  i_below    | "ị Ị İ\u{323}"
  z          | "z Z ｚ"
  z_dot      | "ż Ż z\u{307}"
  sigma      | "σ ς Σ"
  ga         | "ガ ｶﾞ"
}

const gaps: List<Text> = ["", "", " ", "  ", "\u{a0}", "\u{200a}", "\u{1680}", "\u{3000}"]

data Written { letter: Letter, form: u8, gap: u8 }
type Spelling = List<Written> where 1 <= it.size <= 4

fn text_of(spelling: [Written]) -> Text {
  spelling
    .map(it => {
      forms = it.letter.forms.words().list()
      "{forms[it.form % forms.size]}{gaps[it.gap % gaps.size]}"
    })
    .join("")
}

test "a name is taken just when it has another's letters, however they're written" (
  theirs: Spelling,
  other: Spelling,
  is_disguise: Bool,
) {
  wanted: List<Written> = if is_disguise {
    List.filled_by(theirs.size, i => Written { ..other[i % other.size], letter: theirs[i].letter })
  } else {
    other
  }

  is_same = wanted.map(it => it.letter) == theirs.map(it => it.letter)
  expect may_take(text_of(wanted), beside: text_of(theirs)) == not is_same
}

test "no space, capital or other width of any letter makes a name different" {
  set_time_limit(2m)
  var accepted = List<Text>()
  for char in sample_chars() {
    if unicode.category(char) is :space_separator and may_take("An{char}n", beside: "Ann") {
      accepted.push("An{char}n")
    }

    if not unicode.is_letter(char) { continue }
    name = "A{char}"
    for disguise in [unicode.upper(name), unicode.lower(name), unicode.nfkc(name)] {
      if may_take(disguise, beside: name) { accepted.push(disguise) }
    }
  }

  expect accepted == []
}

test "people can have their real names, unless someone else has" {
  names = [
    "Ann Lee",
    "Anna Lee",
    "Zoë",
    "Zoe",
    "O’Neil-Díaz Jr.",
    "山田\u{3000}太郎",
    "علی رضا",
    "Анна",
  ]
  for name in names {
    for other in names { expect may_take(name, beside: other) == (name != other) }
  }
}

test "a name with a joiner is refused, and the reason is that it's invisible" {
  var db = State {}
  expect set_name(edit db, "ali", "علی\u{200c}رضا") fails e and "{e}".contains("invisible")
}

test "people keep the names that an earlier release allowed, but nobody can take one like them" {
  var db = State {}
  saved: List<(Text, UserName)> = [("ann", "Ann Lee"), ("bo", "AnnLee"), ("cy", "Cy 😀")]
  for (id, name) in saved { db.names.insert(id, name) }
  for (id, name) in saved {
    set_name(edit db, id, name)
    expect set_name(edit db, id, each("Ann  Lee", "Cy 😎")) fails _ and db.names.get(id) == name
  }
}

test "a name can have 100 of the letter that's longest when it's spelled out" with scenarios {
  play(() => {
    expect refusal_of("\u{fdfa}".repeat(100), :renaming, invited("Cy").0) is none
  })
}

test "nobody can take a saved name by leaving out its joiner" {
  expect not may_take("علیرضا", beside: "علی\u{200c}رضا")
}
