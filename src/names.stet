// People are picked and charged days by name, so no two may have names that read the same.
import unicode
import server/account

// Ignores capitals, spacing, invisible characters and forms such as full-width letters. Letters of
// different alphabets stay different, even where they look alike.
pub fn as_read(name: Str) -> Text {
  var visible = ""
  for char in unicode.nfkd(name).chars {
    if not unicode.is_default_ignorable(char) { visible.push_char(char) }
  }

  unicode.name_key(plainly_spaced(visible))
}

// Ignoring invisible characters isn't enough, since some of them reverse the letters that follow.
pub fn is_all_visible(name: Str) -> Bool { account.is_visible_name(plainly_spaced(name)) }

fn plainly_spaced(name: Str) -> Text { unicode.words(name).join(" ") }
