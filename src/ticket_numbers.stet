// One ticket's number can be typed in several ways.
import unicode
import ./spelling

// Returns the number as it's saved and shown.
pub fn tidy(typed: Str) -> Text {
  var number = ""
  plain = unicode.upper(spelling.plain(typed))
  for letter in plain.chars {
    if letter != '#' {
      number.push_char(if is_dash(letter) { '-' } else { letter })
    }
  }

  number
}

fn is_dash(letter: Char) -> Bool {
  letter is 'ー' | '−' or unicode.category(letter) is :dash_punctuation
}

// Two numbers are the same ticket if they have the same key. People often skip leading zeros, even
// after a prefix.
pub fn key(number: Str) -> Text {
  var kept = "", is_in_number = false
  joined = without_dashes_by_letters(tidy(number))
  for letter in joined.chars {
    if letter == '0' and not is_in_number { continue }
    is_in_number = letter.is_digit()
    kept.push_char(letter)
  }

  kept
}

// Several dashes in a row all go, if there's a letter at either end of them.
fn without_dashes_by_letters(number: Str) -> Text {
  var kept = "", dashes = "", is_after_letter = false
  for character in number.chars {
    if character == '-' {
      if not is_after_letter { dashes.push('-') }
      continue
    }

    is_after_letter = unicode.is_letter(character)
    if not is_after_letter { kept.add(dashes) }
    dashes.clear()
    kept.push_char(character)
  }

  kept + dashes
}

expect tidy(" #b-0142 ") == "B-0142"
expect tidy("ｂー０１４２") == "B-0142"
expect key("0142") == key("１４２")
expect key("1420") != key("142")
