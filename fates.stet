// Says what has become of each answer, including those that are off the route, and what a change
// does to them.

import ./form { Form }
import ./memory { Memory }
import ./route { Route, Stop }
import ./values { Place }

pub type Fate =
  | stands
  | needs_confirming
  | unanswered  // It's on the route, with no answer to offer.
  | on_hold     // It has an answer, whose fate depends on an earlier question that isn't settled.
  | dormant     // It has an answer, but the route doesn't go there.

pub fn of(form: Form, memory: Memory, route: Route) -> Map<Place, Fate> {
  var fates = Map.of(route.stops, stop => (stop.place, fate_on_route(memory, stop)))
  for place in memory.places() {
    if fates.has(place) { continue }
    fates[place] = if route.gaps.any(gap => gap.covers(form, place)) { :on_hold } else { :dormant }
  }

  fates
}

fn fate_on_route(memory: Memory, stop: Stop) -> Fate {
  match stop.status {
    :stands(_) => :stands
    :needs_confirming(_) => :needs_confirming
    :unanswered => :unanswered
    :waiting => {
      has_answer = memory.at(stop.place).any(answer => stop.question.kind.accepts(answer.value))
      if has_answer { :on_hold } else { :unanswered }
    }
  }
}

// What a change would do to the other questions. Places whose fate stays the same aren't listed.
pub data Preview {
  to_answer: List<Place> = [],
  to_confirm: List<Place> = [],
  on_hold: List<Place> = [],  // This leaves out answers that are already dormant.
  dormant: List<Place> = [],
  restored: List<Place> = [],  // A stored answer would stand again, perhaps in place of another.
  next: Place?,                // This is none if the interview could be submitted.
  is_route_known: Bool,        // If it isn't, more questions may follow than are listed here.
}

// One state of an interview.
pub data Snapshot { memory: read Memory, route: read Route }

pub fn compare(form: Form, before: Snapshot, after: Snapshot, changed: Place) -> Preview {
  old_fates = of(form, before.memory, before.route)
  swapped = with_new_context(before.route, after.route)
  var preview = Preview { next: after.route.next()?.place, is_route_known: after.route.is_known() }
  for place, fate in of(form, after.memory, after.route) {
    old_fate = old_fates.get(place)
    is_news = old_fate != fate or (fate == :stands and swapped.has(place))
    if place == changed or not is_news { continue }
    match fate {
      :stands => preview.restored.push(place)
      :needs_confirming => preview.to_confirm.push(place)
      :unanswered => preview.to_answer.push(place)
      :on_hold => if old_fate != :dormant { preview.on_hold.push(place) }
      :dormant => preview.dormant.push(place)
    }
  }

  preview
}

// Returns the places that are on both routes, but in different contexts.
fn with_new_context(before: Route, after: Route) -> Set<Place> {
  positions = Map.of_pairs(List.filled_by(before.stops.size, at => (before.stops[at].place, at)))
  var places = Set<Place>()
  for stop in after.stops {
    if positions.get(stop.place) is some(at) and before.stops[at].context != stop.context {
      places.add(stop.place)
    }
  }

  places
}
