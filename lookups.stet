// The keys by which a step finds the answers to an earlier question. An answer is listed under a
// key for each view that later steps have of its question, and each step works out the key that it
// means.

import ./form { Form }
import ./values { Place }

// What a step means by an earlier question: the one at this position, in a given round of each
// section around it, or in all of them where that's none.
pub data Lookup { position: Size, rounds: List<Text?> }

// Returns the key that an answer in these rounds is listed under, for the steps that have this
// view.
pub inline fn Lookup.listing(position: Size, rounds: [Text], view: [Bool]) -> Lookup {
  // If a gap hides a section whose round the view needs, the key stops short at the gap.
  size = if view[rounds.size..].has(true) { rounds.size } else { view.size }
  seen = List.filled_by(size, depth => if view[depth] { some(rounds[depth]) } else { none })
  Lookup { position, rounds: seen }
}

// Returns what a step in these rounds means by the question at an earlier position. `around_both`
// only saves time. It's the number of sections that are known to be around both of them.
pub inline fn Lookup.meant_by(
  form: Form,
  step: Size,
  rounds: [Text],
  position: Size,
  around_both: Size = 0,
) -> Lookup {
  (earlier, own) = (form.scope(position), form.scope(step))

  // A section that's around both matches itself, so only the others have to be searched for.
  meant = List.filled_by(earlier.size, depth => {
    matched = if depth < around_both { some(depth) } else { own.find(earlier[depth]) }
    matched.map(at => rounds[at])
  })

  Lookup { position, rounds: meant }
}

// The rest is only for claims.

// Whether a place's answer is listed under this key.
pub spec fn Lookup.covers(self, form: Form, place: Place) -> Bool {
  form.find(place.question) == @position
    and any view in form.views_at(@position) { is_seen_as(place.rounds, view, @rounds) }
}

// Whether `seen` has the rounds of the key that a view gives for these.
pub spec fn is_seen_as(rounds: [Text], view: [Bool], seen: [Text?]) -> Bool {
  stops_short = any depth in rounds.size..view.size { view[depth] }
  seen.size == (if stops_short { rounds.size } else { view.size }) and every depth, round in seen {
    round == if view[depth] { rounds.get(depth) } else { none }
  }
}
