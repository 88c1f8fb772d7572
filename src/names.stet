// When two names count as the same one.
import unicode

// A browser draws any run of spaces as one, and some characters not at all. So those are left out,
// as well as the case.
pub fn key(name: Str) -> Text {
  var seen = ""
  for char in name.chars {
    if not unicode.is_default_ignorable(char) { seen.push_char(char) }
  }

  unicode.name_key(unicode.words(seen).join(" "))
}

expect key("Belt 1 2") != key("Belt 12")
