// The parts of a form that a route can't decide yet, and which places are inside them.

import ./form { Form }
import ./values { Place }

// A block that the route may yet go through, once an earlier question is settled. `rounds` are
// those of the sections around it. Of a `while_yes`, the first `known_rounds` rounds aren't in
// doubt.
pub data Gap { start: Size, end: Size, rounds: List<Text>, known_rounds: Size }

// The place may be from another version of the form, so nothing is assumed about it.
pub fn Gap.covers(self, form: Form, place: Place) -> Bool {
  position = form.find(place.question) else return false
  if not (@start < position < @end) or place.rounds.first_items(@rounds.size) != @rounds {
    return false
  }

  if form.is_removed(place) { return false }
  @known_rounds == 0
    or (place.rounds.get(@rounds.size)?.to_int() is some(round) and round > @known_rounds)
}

// A route can have as many gaps as answers, so it would be slow to try every gap on every answer.
// This lists a gap once, under its block and its rounds. A block may be large and undecided in many
// rounds, so it's listed under its positions once for all of them.
pub type GapIndex { listed: Map<Spot, List<Gap>>, spans: Map<Int, List<Span>> }

// An undecided block, and the number of sections around it.
data Span { start: Size, end: Size, depth: Size }

data Spot { span: Span, rounds: List<Text> }

fn Gap.span(self) -> Span { Span { start: @start, end: @end, depth: @rounds.size } }

pub fn GapIndex.new(gaps: [Gap]) -> GapIndex {
  claim result.has_just(gaps)

  var listed = Map<Spot, List<Gap>>(), undecided = Set<Span>()
  for at, gap in gaps {
    invariant lists_just(listed, gaps[..at])
    invariant every earlier in gaps[..at] { undecided.has(earlier.span()) }

    listed.get_or_insert(Spot { span: gap.span(), rounds: copy gap.rounds }, []).push(gap)
    undecided.add(gap.span())
  }

  GapIndex { listed, spans: by_position(undecided.into_list()) }
}

fn by_position(spans: [Span]) -> Map<Int, List<Span>> {
  claim every span in spans { is_listed_up_to(result, span, span.end) }

  var around = Map<Int, List<Span>>()
  for at, span in spans {
    for position in span.start + 1..span.end {
      invariant every earlier in spans[..at] { is_listed_up_to(around, earlier, earlier.end) }
      invariant is_listed_up_to(around, span, position)

      around.get_or_insert(position, []).push(span)
    }
  }

  around
}

pub fn GapIndex.covers(self, form: Form, place: Place) -> Bool {
  claim every gaps: [Gap] {
    not @has_just(gaps) or result == gaps.any(gap => gap.covers(form, place))
  }

  position = form.find(place.question) else return false
  for span in @spans.get(position) else return false {
    nearby =
      @listed.get(Spot { span, rounds: copy place.rounds.first_items(span.depth) }) else continue
    if nearby.any(gap => gap.covers(form, place)) { return true }
  }

  false
}

// The rest is only for claims.

pub spec fn GapIndex.has_just(self, gaps: [Gap]) -> Bool {
  lists_just(@listed, gaps) and every gap in gaps { is_listed_up_to(@spans, gap.span(), gap.end) }
}

spec fn lists_just(listed: Map<Spot, List<Gap>>, gaps: [Gap]) -> Bool {
  every spot: Spot {
    every gap: Gap {
      (listed.get(spot) is some(nearby) and nearby.has(gap))
        == (gaps.has(gap) and spot.span == gap.span() and spot.rounds == gap.rounds)
    }
  }
}

spec fn is_listed_up_to(spans: Map<Int, List<Span>>, span: Span, end: Int) -> Bool {
  every position in span.start + 1..end { spans.get(position) is some(around) and around.has(span) }
}
