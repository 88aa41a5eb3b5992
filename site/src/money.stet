// Amounts of money, as the salon writes them.

pub fn yen(amount: Int) -> Text {
  if amount < 0 { "−¥{amount.abs().with_commas()}" } else { "¥{amount.with_commas()}" }
}

// For a gain or a loss.
pub fn signed_yen(amount: Int) -> Text {
  if amount > 0 { "+{yen(amount)}" } else { yen(amount) }
}

expect yen(12_800) == "¥12,800"
expect [signed_yen(400), signed_yen(0), signed_yen(-1_200)] == ["+¥400", "¥0", "−¥1,200"]
