// Markers that teams put on picks. All that a team has on one pick can be moved to another in a
// single step, so a swap costs the same however many ranks mean its picks.
import ./agreement { Team }

// Markers are numbered from 0, in the order in which they're made.
pub type Marker = Int

// A team, and the position of a pick.
pub type Place = (Team, Int)

// Only the oldest marker in a place has its position, and the others have a path to that one. The
// markers on a marker's path were each the oldest in a different place when it was made, so no path
// is longer than the round.
type Link = at(position: Int) | beside(older: Marker)

pub type Markers {
  internal readonly places: ProofOnly<List<Place>>,
  links: List<Link>,
  oldest: Map<Place, Marker>,
}
  claim @links.size == @places.size and every marker, place in @places {
    @oldest.has(place) and match @links[marker] {
      :at(position) => position == place.1 and @oldest.get(place) == marker
      :beside(older) => 0 <= older < marker and @places[older] == place
    }
  }
  claim every place: Place {
    if @oldest.get(place) is some(marker) {
      @places.get(marker) == place and @links.get(marker) is some(:at(_))
    }
  }

internal fn Markers.new() -> Markers {
  Markers { places: proof_only([]), links: [], oldest: Map() }
}

// Returns a marker that's in `place`, which is new only if there was none.
internal fn Markers.mark(edit self, place: Place) -> Marker {
  claim (old @places).is_prefix_of(@places) and @places.get(result) == place

  if @oldest.get(place) is some(marker) { return marker }

  marker = @links.size
  @links.push(:at(place.1))
  @oldest[place] = marker
  @places = proof_only(@places + [place])
  marker
}

internal fn Markers.position_of(self, marker: Marker) -> Int {
  proved require 0 <= marker < @places.size
  claim result == @places[marker].1

  var current = marker
  loop {
    // Every marker on the path is in the same place, and is older than the one before.
    invariant 0 <= current <= marker and @places[current] == @places[marker]
    decreases current

    match @links[current] {
      :at(position) => return position
      :beside(older) => current = older
    }
  }
}

// Moves all the markers in one place to another, where they join any that are there.
internal fn Markers.move(edit self, from: Place, to: Place) {
  claim @places.size == (old @places).size and every marker, place in old @places {
    @places[marker] == if place == from { to } else { place }
  }

  moving = @oldest.swap_remove(from) else return
  staying = @oldest.get(to) else moving
  (older, newer) = (min(moving, staying), max(moving, staying))
  @links[older] = :at(to.1)
  if newer != older { @links[newer] = :beside(older) }
  @oldest[to] = older
  @places = proof_only(@places.map(place => if place == from { to } else { place }))
}
