// Everything that a caller provides. specs/validity.stet says which leagues are accepted,
// checker.stet finds the mistake in any other, and invalid.stet words the refusal.
part specs/validity

import json { Json }
import ./agreement { Agreement, RankedPick, Team, Term, Wait, is_senior }
import ./board { Draft, has_one_per_year }

pub data League { teams: List<Team>, drafts: List<Draft>, agreements: List<Agreement> }

League is Json
