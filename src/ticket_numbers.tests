// Tickets are made from their parts here, so which of them are the same is known without reading
// what was typed.
import unicode

type Pad = Int where 0 <= it <= 5
type Ending = Int where 0 <= it <= 2
type DashCount = Int where 0 <= it <= 2
type Dash = Int where 0 <= it <= 6
type Zeros = Int where 0 <= it <= 3
type Filler = Int where 0 <= it <= 5

data Paper { pad: Pad, number: u16, ending: Ending }

// One way to type a ticket.
data Typing {
  dash: Dash,
  dashes_by_a_letter: (DashCount, DashCount),
  zeros: Zeros,
  filler: Filler,
  is_lower: Bool,
  is_wide: Bool,
}

const prefixes: List<Text> = ["", "B", "AB", "桜", "10", "A0"]
const endings: List<Text> = ["", "A", "あ"]
const dashes: List<Text> = ["-", "ー", "ｰ", "−", "–", "—", "―"]
const fillers: List<Text> = ["", " ", "\u{3000}", "#", "\u{200b}", "\u{1}"]

fn typed(paper: Paper, typing: Typing) -> Text {
  (dash, filler) = (dashes[typing.dash], fillers[typing.filler])
  prefix = prefixes[paper.pad] + dash.repeat(match paper.pad {
    0 => 0
    1..=3 => typing.dashes_by_a_letter.0
    else => 1
  })

  ending = if paper.ending == 0 {
    ""
  } else {
    dash.repeat(typing.dashes_by_a_letter.1) + filler + endings[paper.ending]
  }

  plain = "{prefix}{filler}{"0".repeat(typing.zeros)}{paper.number}{ending}"
  cased = if typing.is_lower { unicode.lower(plain) } else { plain }
  if not typing.is_wide { return cased }

  var wide = ""
  for letter in cased.chars {
    wide.push_char(if letter is '!'..='~' { Char(Int(letter) + 0xfee0) } else { letter })
  }

  wide
}

test "a ticket has one key, however it's typed" (paper: Paper, first: Typing, second: Typing) {
  expect key(typed(paper, first)) == key(typed(paper, second))
}

test "different tickets have different keys" (paper: Paper, other: Paper, typing: Typing) {
  // Only the zeros in front don't count, so 102 is neither 12 nor 1020.
  digits = "{paper.number}"
  lookalikes = [digits.replace("0", ""), "{digits}0"].filter_map(it => u16.of(try it.to_int()))
  for candidate in lookalikes.map(number => Paper { ..paper, number }) + [other] {
    expect (key(typed(paper, typing)) == key(typed(candidate, typing))) == (paper == candidate)
  }
}

test "a dash between digits makes another ticket" (first: u8, second: u8, dash: Dash) {
  prefix = each("", "B", "B-")
  expect key("{prefix}{first}{dashes[dash]}{second}") != key("{prefix}{first}{second}")
}
