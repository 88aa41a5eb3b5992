// Amounts are written out from their parts here, so what each means is known without reading it.
import random { Rng }
import ../share/amounts
import ./helpers { one_of }

// `yen` is none if the text isn't an amount.
pub data Entered { text: Text, yen: Int? }

const minus_signs: List<Text> = [
  "-",
  "−",
  "－",
  "ー",
  "ｰ",
  "\u{2010}",
  "\u{2011}",
  "\u{2012}",
  "–",
  "—",
  "―",
  "﹣",
  "⁻",
  "➖",
]

// No amount has any of these, anywhere in it.
const strays: List<Text> = [
  "万",
  "千",
  "一",
  "▲",
  "△",
  "(",
  ".",
  "．",
  "、",
  "e",
  "k",
  "$",
  "%",
  "±",
  "〜",
  "²",
  "①",
  "٥",
  " ",
  "_",
  "\u{200b}",
]

// About half are amounts, and the rest are one slip away from being one.
pub fn some_entry(edit rng: Rng) -> Entered {
  digit_count = 1 + rng.below(6)
  size = 1 + rng.below(10.pow(digit_count))
  is_negative = rng.chance(0.5)
  sign = if is_negative { one_of(edit rng, minus_signs) } else { one_of(edit rng, ["", "+", "＋"]) }
  plain = if rng.chance(0.5) { size.with_commas() } else { "{size}" }
  digits = if rng.chance(0.5) { widened(plain) } else { plain }
  figure = one_of(edit rng, [digits, "¥{digits}", "￥{digits}", "{digits}円"])
  if rng.chance(0.5) {
    return Entered { text: sign + figure, yen: if is_negative { -size } else { size } }
  }

  (stray, minus) = (one_of(edit rng, strays), one_of(edit rng, minus_signs))
  slips: List<Text> = [
    "{stray}{sign}{figure}", "{sign}{stray}{figure}", "{sign}{digits}{stray}000",
    "{sign}{figure}{stray}", "{figure}{minus}", "{minus}{minus}{figure}", "+{minus}{figure}",
    "¥{minus}{digits}", "{sign}{digits}¥", "{sign}円{digits}", "{sign}¥{digits}円",
    "{sign},{digits}", "{sign}{digits},", "{sign}{digits},00", "{sign}{digits},0000",
    "{sign}{digits}000,000", "{sign}¥",
  ]
  Entered { text: one_of(edit rng, slips), yen: none }
}

fn widened(plain: Str) -> Text {
  var wide = ""
  for letter in plain.chars { wide.push_char(Char(Int(letter) + 0xfee0)) }
  wide
}

test "an entry is read as just the amount that it was written from" (seed: u32) {
  var rng = random.new(seed)
  for _ in 0..100 {
    entry = some_entry(edit rng)
    expect (entry.text, amounts.parse(entry.text)) == (entry.text, entry.yen)
  }
}
