// What one more entry does to the ledger. These are the lemmas behind `Board.apply`.
part of ledger

pub proof fn stays_right(ledger: Ledger, entry: Entry) {
  require ledger.is_right(), ledger.calls_for(entry)
  claim ledger.plus([entry]).is_right()
}

// A new entry changes only its own round.
pub proof fn only_its_round_changes(ledger: Ledger, entry: Entry, id: RoundId) {
  spec before = ledger.holdings(id)

  claim ledger.plus([entry]).holdings(id)
    == if RoundId.of(entry.term) == id { entry.leaves(before) } else { before }
}
