// The tests' shared ways to get an answer from the library, and to read it.
import ./agreement { Agreement }
import ./board { Board, Draft }
import ./league { League }
import ./obligation { Obligation, Settlement }
import ./report { report }
import ./resolution { Resolution, resolve }
import ./round { Round }

// Reports on a league with a draft for each order, from 2027 on. An order is written as in "A B C",
// and a slash begins another round. The league's teams are those of its first round.
pub fn report_on(orders: [Str], agreements: List<Agreement>) -> Text {
  drafts = List.filled_by(orders.size, index => Draft {
    year: 2027 + index,
    rounds: orders[index].split('/').map(order => order.words().map(team => team)),
  })

  report(resolve(League { teams: drafts[0].rounds[0], drafts, agreements }))
}

// The owners of a round's picks, as in "ABC".
pub fn owners(round: Round) -> Text { round.picks.map(pick => pick.owner[..]).join("") }

// The same for every round, as in "ABC BBC".
pub fn all_owners(board: Board) -> Text { board.rounds.map((_, round) => owners(round)).join(" ") }

// This repeats `Settlement.debts`, which is a spec, so a test can't call it.
pub fn debts_of(settlement: Settlement) -> List<Obligation> {
  [settlement.original] + settlement.replacements
}

// A line for each pick, with its owner and chain, and then one for each debt, with its status.
pub fn summary(result: Resolution) -> List<Text> {
  var lines = List<Text>()
  for id, round in result.board.rounds {
    for index, pick in round.picks {
      via = pick.chain.map(move => move.agreement)
      lines.push("{id.year} {id.number} {index + 1} {pick.origin} {pick.owner} {via}")
    }
  }

  for settlement in result.settlements {
    for debt in debts_of(settlement) {
      lines.push("{settlement.agreement.id} {debt.status.name} {debt.remaining.size}")
    }
  }

  lines
}
