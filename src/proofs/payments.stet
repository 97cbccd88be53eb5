// What a single payment leaves each team to give. These are the lemmas behind `Round.apply`.
part of ledger

pub proof fn conveying_hands_on(
  before: Holdings,
  agreement: Agreement,
  term: Term,
  position: Size,
) {
  require before.slots.all_distinct(slot => slot.stands_for)
  require before.promised_pick(agreement.from, term) == position
  require before.owns(agreement.from, position)

  spec names = before.promised_names(agreement.from, term, position)
  spec after = before.after_conveying(agreement, term, position)
  claim after.has_each_name(agreement.to, names)
  claim if agreement.from != agreement.to {
    every name in names { after.meant(agreement.from, name) is none }
  }

  claim if term.pick_among is some(ranked) {
    after.gives_under(agreement.to, ranked, position)
      and if agreement.from != agreement.to { after.gives_under(agreement.from, ranked, none) }
  }

  prove every name in names { before.meant(agreement.from, name) == position }
}

pub proof fn swapping_hands_on(
  before: Holdings,
  agreement: Agreement,
  term: Term,
  better: Size,
  worse: Size,
) {
  require before.promised_pick(agreement.from, term) == better
  require before.returned_pick(agreement.to, term) == worse
  require before.owns(agreement.from, better), before.owns(agreement.to, worse), better < worse

  spec better_names = before.promised_names(agreement.from, term, better)
  spec worse_names = before.returned_names(agreement.to, term, worse)
  spec after = before.after_swapping(agreement, term, better, worse)
  claim after.has_each_name(agreement.to, better_names + worse_names)
  claim after.has_each_name(agreement.from, better_names + worse_names)
  claim if agreement.from != agreement.to {
    (if term.pick_among is some(ranked) { after.gives_under(agreement.to, ranked, better) })
      and (if term.swap_among is some(ranked) { after.gives_under(agreement.from, ranked, worse) })
  }

  prove every name in better_names { before.meant(agreement.from, name) == better }
  prove every name in worse_names { before.meant(agreement.to, name) == worse }
}
