// How the ledger writes its figures.

pub fn coins(count: Int) -> Text { count.with_noun("coin", "coins") }

pub fn signed(count: Int) -> Text {
  if count > 0 { "+{count}" } else if count < 0 { "−{-count}" } else { "0" }
}

pub fn pull_text(pull: Int?) -> Text {
  percent = pull else return "none"
  if percent < 0 { "−{-percent}%" } else { "{percent}%" }
}

pub fn miss_text(miss: Int?) -> Text { miss.map(count => "{count}") else "none" }

expect [1, 1512].map(coins) == ["1 coin", "1,512 coins"]
expect [7, 0, -7].map(signed) == ["+7", "0", "−7"]
expect [pull_text(9), pull_text(-9), pull_text(none)] == ["9%", "−9%", "none"]
expect [miss_text(12), miss_text(none)] == ["12", "none"]
