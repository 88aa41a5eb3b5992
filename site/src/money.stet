// Amounts of money, as the salon writes them.

pub fn yen(amount: Int) -> Text {
  if amount < 0 { "−¥{amount.abs().with_commas()}" } else { "¥{amount.with_commas()}" }
}

// An amount that's only negative if work has been taken back.
pub view Earned(amount: Int) {
  <span class.danger={amount < 0}>{yen(amount)}</span>
}

// So is a count of sets.
pub view SetCount(count: Int) {
  <span class.danger={count < 0}>"{if count < 0 { "−" } else { "" }}{count.abs()}"</span>
}

// A gain or a loss.
pub view Change(amount: Int) {
  <span class.success={amount > 0} class.danger={amount < 0}>
    if amount > 0 { "+{yen(amount)}" } else { {yen(amount)} }
  </span>
}

expect [yen(12_800), yen(0), yen(-1_200)] == ["¥12,800", "¥0", "−¥1,200"]
