// Works out who owns each pick in a sports draft, and what became of each agreement to trade one.
// This is all that another project can import. Each name is described where it's defined, in src/.
pub module

import ./src/agreement
import ./src/board
import ./src/invalid
import ./src/league as input
import ./src/obligation
import ./src/outcome
import ./src/pick
import ./src/resolution
import ./src/round

// What a caller provides.
pub type League = input.League
pub type Draft = board.Draft
pub type Forfeit = board.Forfeit
pub type Agreement = agreement.Agreement
pub type Term = agreement.Term
pub type RankedPick = agreement.RankedPick
pub type Wait = agreement.Wait
pub type Name = agreement.Name
pub type Team = agreement.Team
pub type RoundNumber = agreement.RoundNumber

// Who owns each pick.
pub type Resolution = resolution.Resolution
pub type Board = board.Board
pub type RoundId = board.RoundId
pub type Round = round.Round
pub type Pick = pick.Pick
pub type Move = pick.Move

// What became of each agreement.
pub type Settlement = obligation.Settlement
pub type Obligation = obligation.Obligation
pub type Status = obligation.Status
pub type Attempt = obligation.Attempt
pub type Outcome = outcome.Outcome

// Why a league is refused.
pub type Invalid = invalid.Invalid
pub type Subject = invalid.Subject
pub type Problem = invalid.Problem

// Settles the agreements by seniority. It fails if the league has a mistake in it.
pub fn resolve(league: League) -> Resolution fails Invalid {
  claim same as resolution.resolve

  resolution.resolve(league)
}
