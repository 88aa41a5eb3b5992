// An amount of yen as someone enters it, on any keyboard or pasted from a statement.
import unicode

// Returns none unless every character is accounted for, since skipping one would turn 1万 into ¥1.
pub fn parse(entered: Str) -> Int? {
  var plain = ""
  for letter in entered.chars { plain.push_char(plain_form(letter)) }

  if plain.strip_prefix("-") is some(rest) { return -(try parse_unsigned(rest)) }
  parse_unsigned(plain.strip_prefix("+") else plain)
}

fn parse_unsigned(figure: Str) -> Int? {
  digits = figure.strip_prefix("¥") else figure.strip_suffix("円") else figure
  groups = digits.split(',').list()
  are_thousands = 1 <= groups[0].size <= 3 and groups[1..].all(group => group.size == 3)
  if groups.size > 1 and not are_thousands { return none }
  groups.join("").parse_digits(10)
}

// NFKC would also make digits of ² and ①.
fn plain_form(letter: Char) -> Char {
  match letter {
    '０'..='９' | '＋' | '，' => Char(Int(letter) - 0xfee0)
    '￥' => '¥'
    else => if is_minus(letter) { '-' } else { letter }
  }
}

fn is_minus(letter: Char) -> Bool {
  // Unicode calls these dashes, but 〜500 means "up to 500".
  if letter is '〜' | '〰' { return false }
  letter is '−' | 'ー' | 'ｰ' | '˗' | '⁻' | '₋' | '➖'
    or unicode.category(letter) is :dash_punctuation
}

test parse {
  "−¥1,000,000"          => -1_000_000
  "＋１，２00円"         => 1_200
  "0500"                 => 500
  ""                     => none
  "-"                    => none
  "99999999999999999999" => none
}
