import ./answers { owners }
import ./rank_history { is_same_history }
import ./samples { among, best, first_round, own_pick, pick_of, swap_for, trade, worst }

fn abcd() -> Round { Round(["A", "B", "C", "D"]) }

// A round has no `==`, since one of its fields is only for proofs. This compares all the others.
pub fn is_same_round(a: Round, b: Round) -> Bool {
  a.picks == b.picks and a.names == b.names and is_same_history(a.ranks, b.ranks)
}

test "a pick at or above the protection's edge stays home" {
  var round = abcd()
  expect round.apply(trade("t", "B", "D"), first_round(2027, each(2, 3, 4))) == :protected(2)
  expect owners(round) == "ABCD"
}

test "a pick below the protection's edge is conveyed" {
  var round = abcd()
  expect round.apply(trade("t", "B", "D"), first_round(2027, each(0, 1))) == :conveyed(2)
  expect owners(round) == "ADCD"
}

test "a pick that's promised twice goes to the first claim" {
  var round = abcd()
  expect round.apply(trade("senior", "A", "B"), own_pick) == :conveyed(1)
  expect round.apply(trade("junior", "A", "C"), own_pick) == :not_held("A", "A")
  expect owners(round) == "BBCD"
}

test "a second claim gets what the first one's protection leaves" {
  var round = abcd()
  expect round.apply(trade("senior", "B", "C"), first_round(2027, 3)) == :protected(2)
  expect round.apply(trade("junior", "B", "D"), first_round(2027, 1)) == :conveyed(2)
  expect owners(round) == "ADCD"
}

test "a team can pass on another's pick only once it holds it" {
  var round = abcd()
  expect round.apply(trade("too soon", "B", "D"), pick_of("A")) == :not_held("B", "A")
  expect round.apply(trade("first", "A", "B"), own_pick) == :conveyed(1)
  expect round.apply(trade("second", "B", "C"), pick_of("A")) == :conveyed(1)
  expect owners(round) == "CBCD"
  expect round.picks[0].chain.map(move => move.agreement) == ["first", "second"]
}

test "a team with no pick in the round has nothing to give" {
  var round = Round(["B", "C"])
  expect round.apply(trade("t", "A", "B"), own_pick) == :not_held("A", "A")
}

test "a swap is used only if it gets the better pick" {
  var round = abcd()
  expect round.apply(trade("worse", "D", "C"), swap_for("C")) == :not_better(4, 3)
  expect round.apply(trade("better", "B", "C"), swap_for("C")) == :swapped(2, 3)
  expect owners(round) == "ACBD"
  expect round.picks[1].chain[0].swapped_for == 3 and round.picks[2].chain[0].swapped_for == 2
}

test "a swap can be protected" {
  var round = abcd()
  term = Term { ..swap_for("D"), protected_top: 1 }
  expect round.apply(trade("t", "A", "D"), term) == :protected(1)
}

test "a team that has traded its pick away has nothing to swap" {
  var round = abcd()
  expect round.apply(trade("senior", "D", "C"), own_pick) == :conveyed(4)
  expect round.apply(trade("junior", "A", "D"), swap_for("D")) == :not_held("D", "D")
}

test "later claims get the pick that a swap leaves, and protections go by that pick" {
  var round = abcd()
  expect round.apply(trade("first", "A", "B"), swap_for("B")) == :swapped(1, 2)
  expect round.apply(trade("second", "A", "C"), swap_for("C")) == :swapped(2, 3)
  expect round.apply(trade("third", "A", "D"), first_round(2027, 2)) == :conveyed(3)
  expect owners(round) == "BCDD"
}

test "the winner of a swap can pass the pick on under either name" {
  var round = abcd()
  expect round.apply(trade("swap", "A", "B"), swap_for("B")) == :swapped(1, 2)
  term = pick_of(each("A", "B"))
  expect round.apply(trade("on", "B", "C"), term) == :conveyed(1)
}

test "a name gives the pick in its place first, whatever that was bought as" {
  var round = abcd()
  expect round.apply(trade("swap", "A", "B"), swap_for("B")) == :swapped(1, 2)
  expect round.apply(trade("as A's", "B", "C"), pick_of("A")) == :conveyed(1)
  expect round.apply(trade("as B's", "A", "C"), pick_of("B")) == :conveyed(2)
  expect round.apply(trade("on", "C", "D"), pick_of("A")) == :conveyed(2)
}

test "a team that holds both swapped picks passes on the one that it got under that name" {
  var round = abcd()
  expect round.apply(trade("swap", "A", "B"), swap_for("B")) == :swapped(1, 2)
  expect round.apply(trade("from A", "A", "C"), own_pick) == :conveyed(2)
  expect round.apply(trade("from B", "B", "C"), own_pick) == :conveyed(1)
  expect round.apply(trade("on", "C", "D"), pick_of("A")) == :conveyed(2)
}

// Leaves C with #2, which is B's by origin, stands for C's, and was last traded as A's and C's.
fn after_two_swaps() -> Round {
  var round = Round(["A", "B", "C", "D", "E"])
  expect round.apply(trade("first", "A", "B"), swap_for("B")) == :swapped(1, 2)
  expect round.apply(trade("second", "A", "C"), swap_for("C")) == :swapped(2, 3)
  round
}

test "a swap's holder can give back a pick under the name that it was last traded by" {
  var round = after_two_swaps()
  expect round.apply(trade("t", "B", "C"), swap_for("A")) == :swapped(1, 2)
}

test "a pick keeps only the names in the term that last moved it" {
  var round = after_two_swaps()
  expect round.apply(trade("as C's", "C", "D"), own_pick) == :conveyed(2)
  expect round.apply(trade("as A's", "D", "E"), pick_of("A")) == :not_held("D", "A")
}

test "a name from a trade gives way to the pick that stands for it, even if that's later" {
  var round = after_two_swaps()
  expect round.apply(trade("bought", "A", "C"), own_pick) == :conveyed(3)
  expect round.apply(trade("on", "C", "D"), pick_of("A")) == :conveyed(3)
}

test "a name from a trade gives way to the original, even if that's later" {
  var round = after_two_swaps()
  expect round.apply(trade("third", "B", "D"), swap_for("D")) == :swapped(1, 4)
  expect round.apply(trade("bought", "C", "D"), own_pick) == :conveyed(2)
  expect round.apply(trade("on", "D", "E"), pick_of("B")) == :conveyed(2)
}

// Leaves A with its own #1, B's #2 and C's #3.
fn a_holds_three() -> Round {
  var round = Round(["A", "B", "C", "D", "E"])
  expect round.apply(trade("from B", "B", "A"), own_pick) == :conveyed(2)
  expect round.apply(trade("from C", "C", "A"), own_pick) == :conveyed(3)
  round
}

test "a rank counts from the earliest pick or the latest, however the group is listed" {
  var round = a_holds_three()
  (rank, group) = (each(1, 2, 3), each("A/B/C", "C/A/B", "D/B/A/C"))
  (ranked, position) = each((best(rank, group), rank), (worst(rank, group), 4 - rank))
  expect round.apply(trade("t", "A", "E"), among(ranked)) == :conveyed(position)
}

test "a rank goes unpaid if the team holds too few of the group's picks" {
  var round = a_holds_three()
  ranked = each(best(3, "A/B/D"), worst(3, "A/B/D"), best(1, "D/E"))
  expect round.apply(trade("t", "A", "E"), among(ranked)) == :not_held_among("A", ranked)
}

test "a group's only pick is its best and its worst, and goes to the senior claim" {
  var round = abcd()
  (senior, junior) = each((best(1, "A/B"), worst(1, "A/B")), (worst(1, "A/B"), best(1, "A/B")))
  expect round.apply(trade("senior", "B", "C"), among(senior)) == :conveyed(2)
  expect round.apply(trade("junior", "B", "D"), among(junior)) == :not_held_among("B", junior)
}

test "a protection goes by the chosen pick, and the next one doesn't pay in its place" {
  var round = a_holds_three()
  guarded = Term { ..among(best(2, "A/B/C")), protected_top: 2 }
  expect round.apply(trade("t", "A", "E"), guarded) == :protected(2)
  expect round.apply(trade("t", "A", "E"), Term { ..guarded, protected_top: 1 }) == :conveyed(2)
}

test "a pick that two names find counts once, and moves under both" {
  var round = after_two_swaps()
  group = each("A/C", "C/A")
  second = best(2, group)
  expect round.apply(trade("t", "C", "D"), among(second)) == :not_held_among("C", second)
  expect round.apply(trade("t", "C", "D"), among(best(1, group))) == :conveyed(2)
  expect round.apply(trade("on", "D", "E"), pick_of(each("A", "C"))) == :conveyed(2)
  expect round.names.spent.has(("C", "A")) and round.names.spent.has(("C", "C"))
}

test "a pick that no name finds moves under none, and spends none" {
  var round = abcd()
  term = among(best(1, "A/B"))
  expect round.apply(trade("swap", "A", "B"), swap_for("B")) == :swapped(1, 2)
  expect round.apply(trade("bought", "A", "C"), own_pick) == :conveyed(2)
  expect round.apply(trade("won", "B", "C"), Term { ..term, swap_for: "C" }) == :swapped(1, 3)
  expect round.apply(trade("on", "C", "D"), term) == :conveyed(1)
  expect round.names.by_pick[0].traded_as.is_empty()
  expect round.apply(trade("other", "C", "D"), pick_of(each("A", "B"))) == :conveyed(2)
}

test "both sides of a swap can come to the same name, and still be two picks" {
  var round = after_two_swaps()
  term = Term { ..among(best(1, "A/E")), swap_among: best(1, "A/E") }
  expect round.apply(trade("t", "B", "C"), term) == :swapped(1, 2)
  expect owners(round) == "CBADE"
}

test "a protection is tried before the side that's given back" {
  var round = abcd()
  term = Term { ..own_pick, swap_among: best(1, "B/C") }
  expect round.apply(trade("t", "A", "D"), Term { ..term, protected_top: 1 }) == :protected(1)
  expect round.apply(trade("t", "A", "D"), term) == :not_held_among("D", best(1, "B/C"))
}

test "the best, second best and worst go to three teams, in any order of seniority" {
  var round = a_holds_three()
  ranks = [best(1, "A/B/C"), best(2, "C/B/A"), worst(1, "B/A/C")]
  for at in each([0, 1, 2], [0, 2, 1], [1, 0, 2], [1, 2, 0], [2, 0, 1], [2, 1, 0]) {
    expect round.apply(trade("t", "A", ["B", "C", "E"][at]), among(ranks[at])) == :conveyed(at + 1)
  }

  expect owners(round) == "BCEDE"
}

test "a conveyed pick keeps its place only in the same group, and for the same team" {
  var round = a_holds_three()
  expect round.apply(trade("t", "A", "E"), among(best(1, "A/B/C"))) == :conveyed(1)
  expect round.apply(trade("t", "A", "D"), among(best(1, "A/B/C/D"))) == :conveyed(2)
  expect round.apply(trade("t", "D", "E"), among(best(2, "A/B/C")))
    == :not_held_among("D", best(2, "A/B/C"))
}

test "a conveyed pick that comes back counts once, and can be given again" {
  var round = a_holds_three()
  expect round.apply(trade("out", "A", "E"), among(worst(3, "A/B/C"))) == :conveyed(1)
  expect round.apply(trade("back", "E", "A"), pick_of("A")) == :conveyed(1)
  rank = each(1, 2, 3)
  expect round.apply(trade("t", "A", "D"), among(best(rank, "A/B/C"))) == :conveyed(rank)
}

test "a name whose pick is gone under the group can find another, once it's paid again" {
  var round = after_two_swaps()
  expect round.apply(trade("third", "A", "D"), swap_for("D")) == :swapped(3, 4)
  expect round.apply(trade("sold", "D", "C"), pick_of("A")) == :conveyed(3)

  second = best(2, "C/A")
  expect round.apply(trade("t", "C", "E"), among(second)) == :not_held_among("C", second)
  expect round.apply(trade("t", "C", "E"), among(best(1, "C/A"))) == :conveyed(2)
  expect round.apply(trade("t", "C", "E"), among(second)) == :not_held_among("C", second)
  expect round.apply(trade("bought", "A", "C"), own_pick) == :conveyed(4)
  expect round.apply(trade("t", "C", "E"), among(second)) == :conveyed(4)
}

test "each team in a swap can pass on what it got, in the words that it got it under" {
  var round = a_holds_three()
  (given, returned) = (best(2, "A/B/C"), worst(2, "D/E"))
  expect round.apply(trade("from E", "E", "D"), own_pick) == :conveyed(5)
  expect round.apply(trade("t", "A", "D"), Term { ..among(given), swap_among: returned })
    == :swapped(2, 4)
  expect round.apply(trade("on", "D", "E"), among(best(2, "C/B/A"))) == :conveyed(2)
  expect round.apply(trade("on", "A", "E"), among(worst(2, "E/D"))) == :conveyed(4)
}

test "only the same group and rank mean the pick that moved" {
  var round = a_holds_three()
  expect round.apply(trade("t", "A", "E"), among(best(2, "A/B/C"))) == :conveyed(2)
  other = each(worst(2, "A/B/C"), best(3, "A/B/C"), best(2, "A/B"))
  expect round.apply(trade("on", "E", "D"), among(other)) == :not_held_among("E", other)
}

test "the latest payment under a group and rank says which pick they mean" {
  var round = a_holds_three()
  term = among(worst(1, "C/D"))
  expect round.apply(trade("first", "D", "E"), term) == :conveyed(4)
  expect round.apply(trade("latest", "A", "E"), term) == :conveyed(3)
  expect round.apply(trade("on", "E", "B"), term) == :conveyed(3)
  expect round.apply(trade("again", "E", "B"), term) == :not_held_among("E", worst(1, "C/D"))
}

test "a rank whose pick is given up in a swap means the one that comes back" {
  var round = a_holds_three()
  term = among(best(1, "B/D"))
  expect round.apply(trade("paid", "A", "D"), term) == :conveyed(2)
  expect round.apply(trade("swap", "D", "E"), Term { ..term, swap_for: "E" }) == :swapped(2, 5)
  expect round.apply(trade("on", "D", "A"), term) == :conveyed(5)
}
