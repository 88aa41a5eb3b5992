// Tickets are made from their parts here, so which of them are the same is known without reading
// what was typed.
import unicode

type Pad = Int where 0 <= it <= 3
type Dash = Int where 0 <= it <= 6
type Zeros = Int where 0 <= it <= 3
type Filler = Int where 0 <= it <= 5

data Paper { pad: Pad, number: u16 }

// One way to type a ticket.
data Typing { dash: Dash, zeros: Zeros, filler: Filler, is_lower: Bool, is_wide: Bool }

const prefixes: List<Text> = ["", "B", "AB", "10"]
const dashes: List<Text> = ["-", "ー", "ｰ", "−", "–", "—", "―"]
const fillers: List<Text> = ["", " ", "\u{3000}", "#", "\u{200b}", "\u{1}"]

fn typed(paper: Paper, typing: Typing) -> Text {
  prefix = if paper.pad == 0 { "" } else { prefixes[paper.pad] + dashes[typing.dash] }
  plain = "{prefix}{fillers[typing.filler]}{"0".repeat(typing.zeros)}{paper.number}"
  cased = if typing.is_lower { unicode.lower(plain) } else { plain }
  if not typing.is_wide { return cased }

  var wide = ""
  for letter in cased.chars {
    wide.push_char(if letter is '!'..='~' { Char(Int(letter) + 0xfee0) } else { letter })
  }

  wide
}

test "a ticket has one key, however it's typed" (paper: Paper, first: Typing, second: Typing) {
  expect key(typed(paper, first)) == key(typed(paper, second))
}

test "different tickets have different keys" (paper: Paper, other: Paper, typing: Typing) {
  // Only the zeros in front don't count, so 102 is neither 12 nor 1020.
  digits = "{paper.number}"
  lookalikes = [digits.replace("0", ""), "{digits}0"].filter_map(it => u16.of(try it.to_int()))
  for candidate in lookalikes.map(number => Paper { ..paper, number }) + [other] {
    expect (key(typed(paper, typing)) == key(typed(candidate, typing))) == (paper == candidate)
  }
}
