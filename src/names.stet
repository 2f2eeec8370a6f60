// People are picked and charged days by name, so no two may have names that read the same.
import unicode
import server/account

const dot_above = '\u{307}'

// Ignores capitals, spaces, invisible characters and forms such as full-width letters. Letters of
// different alphabets stay different, even where they look alike.
pub fn as_read(name: Str) -> Text {
  unspaced = unicode.words(without_invisible(unicode.nfkd(name))).join("")
  with_plain_i(unicode.name_key(unspaced))
}

// Turkish pairs I with ı and İ with i, so all four are one letter. Takes a name in lower case.
fn with_plain_i(name: Str) -> Text {
  var plain = "", is_in_i = false
  for char in unicode.nfd(name.replace("ı", "i")).chars {
    if unicode.mark_category(char) is none { is_in_i = char == 'i' }
    if not (is_in_i and char == dot_above) { plain.push_char(char) }
  }

  unicode.nfc(plain)
}

// Ignoring invisible characters isn't enough, since some of them reverse the letters that follow.
pub fn is_allowed_name(name: Str) -> Bool {
  is_plain(name) and account.is_visible_name(unicode.words(name).join(" "))
}

// It has a letter or a digit, and only those, the letters' marks, spaces and punctuation. Whether
// anything else shows depends on the font.
pub fn is_plain(name: Str) -> Bool {
  var is_in_letter = false
  for char in name.chars {
    if is_in_letter and unicode.mark_category(char) is not none { continue }
    is_in_letter = unicode.is_letter(char)
    category = unicode.category(char)
    is_between = category is :space_separator or category.label.starts_with("P")
    if not (is_in_letter or unicode.is_digit(char) or is_between) { return false }
  }

  name.chars.any(char => unicode.is_letter(char) or unicode.is_digit(char))
}

pub fn without_invisible(name: Str) -> Text {
  var visible = ""
  for char in name.chars {
    if not unicode.is_default_ignorable(char) { visible.push_char(char) }
  }

  visible
}
