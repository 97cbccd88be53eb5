import ./samples { day }

test "a pick that's traded back keeps its whole chain" {
  away = Move { agreement: "away", date: day("2025-01-01"), from: "A", to: "B" }
  back = Move { agreement: "back", date: day("2026-01-01"), from: "B", to: "A" }
  var pick = Pick("A")
  expect pick.owner == "A" and pick.chain.is_empty()

  pick.hand_over(away)
  expect pick.origin == "A" and pick.owner == "B"

  pick.hand_over(back)
  expect pick.owner == "A" and pick.chain == [away, back]
}
