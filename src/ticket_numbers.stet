// One ticket's number can be typed in several ways, above all on a Japanese keyboard.
import unicode

// Returns the number as it's saved and shown.
pub fn tidy(typed: Str) -> Text {
  var number = ""
  plain = unicode.upper(unicode.nfkc(typed))
  for letter in plain.chars {
    if letter.is_space() or letter == '#' or unicode.is_default_ignorable(letter) { continue }
    number.push_char(if letter is 'ー' | '−' | '‐' | '–' { '-' } else { letter })
  }

  number
}

// Two numbers are the same ticket if they have the same key. People often skip leading zeros.
pub fn key(number: Str) -> Text {
  tidied = tidy(number)
  Text(unicode.split_prefix_where(tidied, letter => letter == '0').1)
}

expect tidy(" #b-0142 ") == "B-0142"
expect tidy("ｂー０１４２") == "B-0142"
expect key("0142") == key("１４２")
expect key("1420") != key("142")
