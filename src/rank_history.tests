// A history has no `==`, since one of its fields is only for proofs. This compares all the others.
pub fn is_same_history(a: RankHistory, b: RankHistory) -> Bool {
  a.conveyed == b.conveyed and a.fixed == b.fixed
}
