// The rules for people's names. People are picked and charged days by name, so a new one has to be
// plain to see, and mustn't read as anyone else's. `State.rules` checks both again on every change.
import error
import unicode
import server/account as server_account
import ./state { State, UserName }

// Joining, inviting and renaming all come here.
pub fn set_name(edit db: State, user_id: Str, name: UserName) {
  // Someone keeps a name that an earlier release allowed, even if they're invited again.
  if db.names.get(user_id) == name { return }

  if not is_allowed_name(name) { fail bad_name(why_not_allowed(name)) }
  if people_called(db, name).any(owner => owner != user_id) {
    fail bad_name("Someone already has that name. Add a surname or an initial.")
  }

  db.names.put(user_id, name)
}

fn bad_name(reason: error.Sentence) -> error.Error {
  error.with_field(error.bad_request(reason), "name")
}

// ## Which characters a new name may have

// Some letters and marks are invisible, so the first test isn't enough. The second only knows the
// ordinary space, so it's given that in place of any other.
pub fn is_allowed_name(name: Str) -> Bool {
  is_made_of_words(name) and server_account.is_visible_name(unicode.words(name).join(" "))
}

// This only picks the reason. An invisible character is blamed if the name would do without it.
fn why_not_allowed(name: Str) -> error.Sentence {
  if is_made_of_words(without_invisible(name)) {
    "That has an invisible character. Type it again, without pasting."
  } else {
    "A name needs a letter or a digit. It can have spaces and punctuation, but no symbols or emoji."
  }
}

// It has a letter or a digit, and only those, the letters' marks, spaces and punctuation. Whether
// anything else shows depends on the font.
fn is_made_of_words(name: Str) -> Bool {
  var is_in_letter = false
  for char in name.chars {
    if is_in_letter and unicode.mark_category(char) is not none { continue }
    is_in_letter = unicode.is_letter(char)
    category = unicode.category(char)
    is_between = category is :space_separator or category.label.starts_with("P")
    if not (is_in_letter or unicode.is_digit(char) or is_between) { return false }
  }

  name.chars.any(char => unicode.is_letter(char) or unicode.is_digit(char))
}

fn without_invisible(name: Str) -> Text {
  var visible = ""
  for char in name.chars {
    if not unicode.is_default_ignorable(char) { visible.push_char(char) }
  }

  visible
}

// ## Which names read the same

pub fn people_called(db: State, name: Str) -> List<Text> {
  db.names.all_with_key(it => it.spelling, as_read(name)).keys()
}

// Ignores capitals, spaces and forms such as full-width letters. Letters of different alphabets
// stay different, even where they look alike.
//
// It ignores invisible characters too. No new name has any, but one that an earlier release saved
// may, and nobody must be able to take that name without them.
pub fn as_read(name: Str) -> Text {
  unspaced = unicode.words(without_invisible(unicode.nfkd(name))).join("")
  with_one_kind_of_i(unicode.name_key(unspaced))
}

const dot_above = '\u{307}'

// Turkish pairs I with ı and İ with i, so all four are one letter. Takes a name in lower case.
fn with_one_kind_of_i(name: Str) -> Text {
  var folded = "", is_in_i = false
  for char in unicode.nfd(name.replace("ı", "i")).chars {
    if unicode.mark_category(char) is none { is_in_i = char == 'i' }
    if not (is_in_i and char == dot_above) { folded.push_char(char) }
  }

  unicode.nfc(folded)
}
