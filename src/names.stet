// People are picked and charged days by name, so no two may have names that read the same.
import unicode
import server/account

// Ignores capitals, spacing, invisible characters and forms such as full-width letters. Letters of
// different alphabets stay different, even where they look alike.
pub fn as_read(name: Str) -> Text {
  unicode.name_key(plainly_spaced(without_invisible(unicode.nfkd(name))))
}

// Ignoring invisible characters isn't enough, since some of them reverse the letters that follow.
pub fn is_allowed_name(name: Str) -> Bool {
  is_plain(name) and account.is_visible_name(plainly_spaced(name))
}

// It has a letter or a digit, and only those, the letters' marks, spaces and punctuation. Whether
// anything else shows depends on the font.
pub fn is_plain(name: Str) -> Bool {
  var is_in_letter = false
  for char in name.chars {
    if is_in_letter and unicode.mark_category(char) is not none { continue }
    is_in_letter = unicode.is_letter(char)
    category = unicode.category(char)
    is_between = category is :space_separator or category.label.starts_with("P")
    if not (is_in_letter or unicode.is_digit(char) or is_between) { return false }
  }

  name.chars.any(char => unicode.is_letter(char) or unicode.is_digit(char))
}

pub fn without_invisible(name: Str) -> Text {
  var visible = ""
  for char in name.chars {
    if not unicode.is_default_ignorable(char) { visible.push_char(char) }
  }

  visible
}

fn plainly_spaced(name: Str) -> Text { unicode.words(name).join(" ") }
