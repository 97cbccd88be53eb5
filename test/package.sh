#!/bin/sh
# Adds the library to a new project, as another program would, and runs README.md's example there.
set -eu

library=$(cd "$(dirname "$0")/.." && pwd)
stet new caller tool empty
cd caller
stet add "$library" league/draft_picks
awk '/^```/ { in_example = ($0 == "```stet"); next } in_example' "$library/README.md" > src/main.stet
stet run src/main.stet > out
diff - out <<'END'
BOS has ATL's pick
ATL has BOS's pick
delivered
END

# That example gives no forfeits and no date. This caller gives both.
cat > src/main.stet <<'END'
import time
import league/draft_picks { Agreement, Draft, Forfeit, League, Term, resolve }

fn main() {
  draft = Draft {
    year: 2027,
    rounds: [["ATL"]],
    forfeits: [Forfeit { team: "BOS", round: 1 }, Forfeit { team: "CHI" }],
    date: time.Date { year: 2027, month: 6, day: 24 },
  }

  for day in [24, 25] {
    date = time.Date { year: 2027, month: 6, day }
    term = Term { year: 2027, round: 1 }
    trade = Agreement { id: "t", date, from: "ATL", to: "BOS", terms: [term] }
    league = League { teams: ["ATL", "BOS", "CHI"], drafts: [draft], agreements: [trade] }
    resolved = resolve(league) catch invalid {
      Console.print("{invalid}")
      continue
    }

    Console.print(resolved.settlements[0].original.status.name)
  }
}
END
stet run src/main.stet > out
diff - out <<'END'
delivered
agreement t: it's dated after the 2027 draft
END

# This one ranks both sides of a swap, and is told of a rank that its group doesn't have.
cat > src/main.stet <<'END'
import time
import league/draft_picks { Agreement, Draft, League, RankedPick, Team, Term, resolve }

fn main() {
  teams: List<Team> = ["ATL", "BOS"]
  for rank in [1, 0] {
    term = Term {
      year: 2027,
      round: 1,
      pick_among: Frozen.of(RankedPick { teams, best: rank }),
      swap_among: Frozen.of(RankedPick { teams, worst: 1 }),
    }

    date = time.Date { year: 2025, month: 7, day: 1 }
    trade = Agreement { id: "t", date, from: "ATL", to: "BOS", terms: [term] }
    league = League { teams, drafts: [Draft { year: 2027, rounds: [teams] }], agreements: [trade] }
    resolved = resolve(league) catch invalid {
      Console.print("{invalid}")
      continue
    }

    Console.print(resolved.settlements[0].original.status.name)
  }
}
END
stet run src/main.stet > out
diff - out <<'END'
delivered
agreement t: a group of 2 has no rank 0
END

# This one waits for a pick that's conveyed in 2027.
cat > src/main.stet <<'END'
import time
import league/draft_picks { Agreement, Draft, League, Term, Wait, resolve }

fn main() {
  date = time.Date { year: 2025, month: 7, day: 1 }
  drafts: List<Draft> = [2027, 2028].map(year => Draft { year, rounds: [["ATL", "BOS"]] })
  terms: List<Term> = [Term { year: 2027, round: 1 }]
  first = Agreement { id: "a", date, from: "ATL", to: "BOS", terms }
  for years in [1, 2, 11] {
    term = Term { year: 2028, round: 1, after: Frozen.of(Wait { agreement: "a", years }) }
    agreements: List<Agreement> = [first, Agreement { ..first, id: "b", terms: [term] }]
    resolved = resolve(League { teams: ["ATL", "BOS"], drafts, agreements }) catch invalid {
      Console.print("{invalid}")
      continue
    }

    Console.print(resolved.settlements[1].original.status.name)
  }
}
END
stet run src/main.stet > out
diff - out <<'END'
delivered
expired
agreement b: a wait is from 1 to 10 years, not 11
END
