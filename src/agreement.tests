import ./samples { trade }

test "the earlier date is senior, and a tie goes to the one listed first" {
  agreements = [
    trade("late", "A", "B", date: "2026-01-01"),
    trade("tie z", "A", "B", date: "2025-12-31"),
    trade("tie a", "A", "B", date: "2025-12-31"),
    trade("early", "A", "B", date: "2025-02-28"),
  ]

  expect by_seniority(agreements).map(each => each.id) == ["early", "tie z", "tie a", "late"]
}

test "a name is any printable text" {
  expect is_name(each("ATL", "Montréal Métros"))
  expect not is_name(each("", "  ", "A\nB", "A\tB", "\u{1b}[2J"))
}
