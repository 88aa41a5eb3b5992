// Text that looks the same can be typed in several ways, above all on a Japanese keyboard.
import unicode

// Makes full-width and half-width letters alike, and leaves out spaces and whatever can't be seen.
pub fn plain(typed: Str) -> Text {
  var seen = ""
  narrowed = unicode.nfkc(typed)
  for letter in narrowed.chars {
    if not is_unseen(letter) { seen.push_char(letter) }
  }

  seen
}

// Two names with the same key would be taken for one person's.
pub fn name_key(name: Str) -> Text { unicode.name_key(plain(name)) }

fn is_unseen(letter: Char) -> Bool {
  unicode.is_default_ignorable(letter)
    or unicode.category(letter) is :control | :space_separator | :line_separator
      | :paragraph_separator
}
