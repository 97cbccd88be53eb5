import ./markers { is_same_markers }

// A history has no `==`, since one of its fields is only for proofs. This compares all the others.
pub fn is_same_history(a: RankHistory, b: RankHistory) -> Bool {
  a.conveyed == b.conveyed and a.fixed == b.fixed and is_same_markers(a.markers, b.markers)
}
