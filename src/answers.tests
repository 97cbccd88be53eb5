// The tests' shared ways to get an answer from the library, and to read it.
import ./obligation { Obligation, Settlement }

// The same as `Settlement.debts`, which is a spec, so a test can't call it.
pub fn debts_of(settlement: Settlement) -> List<Obligation> {
  [settlement.original] + settlement.replacements
}
