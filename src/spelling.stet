// Text that looks the same can be typed in several ways, above all on a Japanese keyboard.
import unicode

// Makes full-width and half-width letters alike, and leaves out spaces and whatever can't be seen.
pub fn plain(typed: Str) -> Text {
  var seen = ""
  narrowed = unicode.nfkc(typed)
  for letter in narrowed.chars {
    if not is_unseen(letter) { seen.push_char(letter) }
  }

  seen
}

// Two names with the same key would be taken for one person's.
pub fn name_key(name: Str) -> Text { unicode.name_key(plain(name)) }

// Such text may be drawn in another order than it's spelled in, so its key doesn't say how it
// looks. These are Unicode's Bidi_Control characters.
pub fn changes_direction(text: Str) -> Bool {
  for letter in text.chars {
    if letter is '\u{61c}' | '\u{200e}' | '\u{200f}' | '\u{202a}'..='\u{202e}'
        | '\u{2066}'..='\u{2069}' {
      return true
    }
  }

  false
}

fn is_unseen(letter: Char) -> Bool {
  unicode.is_default_ignorable(letter)
    or is_drawn_blank(letter)
    or unicode.category(letter) is :control | :space_separator | :line_separator
      | :paragraph_separator
}

// Unicode counts none of these as a space or as ignorable.
table is_drawn_blank(letter: Char) -> Bool {
  '\u{2800}'                             => true  // the Braille cell with no dots
  '\u{303f}' or '\u{16fe4}'              => true  // fillers for ideographs
  '\u{fb37}' or '\u{fb3d}' or '\u{fb3f}' => true  // gaps among the Hebrew letters
  '\u{fb42}' or '\u{fb45}'               => true
  '\u{fff9}'..='\u{fffc}'                => true  // marks for annotations and objects
  '\u{13441}' or '\u{13442}'             => true  // blank hieroglyphs
  '\u{1d159}'                            => true  // a note with no head
  else                                   => false
}
