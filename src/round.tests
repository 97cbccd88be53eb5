import ./samples { first_round, trade }

fn abcd() -> Round { Round(["A", "B", "C", "D"]) }
fn Round.owners(self) -> Text { @picks.map(pick => pick.owner[..]).join("") }

const own_pick = first_round(2027)

test "a pick at or above the protection's edge stays home" {
  var round = abcd()
  expect round.apply(trade("t", "B", "D"), first_round(2027, each(2, 3, 4))) == :protected(2)
  expect round.owners() == "ABCD"
}

test "a pick below the protection's edge is conveyed" {
  var round = abcd()
  expect round.apply(trade("t", "B", "D"), first_round(2027, each(0, 1))) == :conveyed(2)
  expect round.owners() == "ADCD"
}

test "a pick that's promised twice goes to the first claim" {
  var round = abcd()
  expect round.apply(trade("senior", "A", "B"), own_pick) == :conveyed(1)
  expect round.apply(trade("junior", "A", "C"), own_pick) == :not_held("A", "A")
  expect round.owners() == "BBCD"
}

test "a second claim gets what the first one's protection leaves" {
  var round = abcd()
  expect round.apply(trade("senior", "B", "C"), first_round(2027, 3)) == :protected(2)
  expect round.apply(trade("junior", "B", "D"), first_round(2027, 1)) == :conveyed(2)
  expect round.owners() == "ADCD"
}

test "a team can pass on another's pick only once it holds it" {
  var round = abcd()
  pick_of_a = Term { ..own_pick, pick_of: "A" }
  expect round.apply(trade("too soon", "B", "D"), pick_of_a) == :not_held("B", "A")
  expect round.apply(trade("first", "A", "B"), own_pick) == :conveyed(1)
  expect round.apply(trade("second", "B", "C"), pick_of_a) == :conveyed(1)
  expect round.owners() == "CBCD"
  expect round.picks[0].chain.map(move => move.agreement) == ["first", "second"]
}

test "a team with no pick in the round has nothing to give" {
  var round = Round(["B", "C"])
  expect round.apply(trade("t", "A", "B"), own_pick) == :not_held("A", "A")
}
