// The parts of a form that a route can't decide yet, and which places are inside them.

import ./form { Form }
import ./values { Place }

// A block that the route may yet go through, once an earlier question is settled. `rounds` are
// those of the sections around it. Of a `while_yes`, the first `known_rounds` rounds aren't in
// doubt.
pub data Gap { start: Size, end: Size, rounds: List<Text>, known_rounds: Size }

// The place may be from another version of the form, so nothing is assumed about it.
pub fn Gap.covers(self, form: Form, place: Place) -> Bool {
  position = form.find(place.question) else return false
  if not (@start < position < @end) or place.rounds.first_items(@rounds.size) != @rounds {
    return false
  }

  if form.is_removed(place) { return false }
  @known_rounds == 0
    or (place.rounds.get(@rounds.size)?.to_int() is some(round) and round > @known_rounds)
}

// A route can have as many gaps as answers, so it would be slow to try every gap on every answer.
// This lists a gap under each of its positions, in its rounds.
pub type GapIndex { listed: Map<Spot, List<Gap>> }

data Spot { position: Int, rounds: List<Text> }

pub fn GapIndex.new(gaps: [Gap]) -> GapIndex {
  claim result.has_just(gaps)

  var index = GapIndex { listed: Map() }
  for gap in gaps {
    spec before = index
    for position in gap.start..gap.end {
      invariant every spot: Spot {
        every other: Gap {
          index.lists(spot, other)
            == (before.lists(spot, other)
              or (other == gap and spans(gap, spot) and spot.position < position))
        }
      }

      index.listed.get_or_insert(Spot { position, rounds: copy gap.rounds }, []).push(gap)
    }
  }

  index
}

pub fn GapIndex.covers(self, form: Form, place: Place) -> Bool {
  claim every gaps: [Gap] {
    not @has_just(gaps) or result == gaps.any(gap => gap.covers(form, place))
  }

  position = form.find(place.question) else return false
  for depth in 0..place.rounds.size + 1 {
    nearby = @listed.get(Spot { position, rounds: copy place.rounds[..depth] }) else continue
    if nearby.any(gap => gap.covers(form, place)) { return true }
  }

  false
}

// The rest is only for claims.

pub spec fn GapIndex.has_just(self, gaps: [Gap]) -> Bool {
  every spot: Spot {
    every gap: Gap { @lists(spot, gap) == (gaps.has(gap) and spans(gap, spot)) }
  }
}

spec fn GapIndex.lists(self, spot: Spot, gap: Gap) -> Bool {
  @listed.get(spot) is some(gaps) and gaps.has(gap)
}

spec fn spans(gap: Gap, spot: Spot) -> Bool {
  gap.start <= spot.position < gap.end and spot.rounds == gap.rounds
}
