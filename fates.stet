// Says what has become of each answer, including those that are off the route.

import ./form { Form }
import ./memory { Memory }
import ./route { Route, Stop }
import ./values { Place }

pub type Fate =
  | stands
  | needs_confirming
  | unanswered  // It's on the route, with no answer to offer.
  | on_hold     // It has an answer, whose fate depends on an earlier question that isn't settled.
  | dormant     // It has an answer, but the route doesn't go there.

pub fn of(form: Form, memory: Memory, route: Route) -> Map<Place, Fate> {
  var fates = Map.of(route.stops, stop => (stop.place, fate_on_route(memory, stop)))
  for place in memory.places() {
    if fates.has(place) { continue }
    fates[place] = if route.gaps.any(gap => gap.covers(form, place)) { :on_hold } else { :dormant }
  }

  fates
}

fn fate_on_route(memory: Memory, stop: Stop) -> Fate {
  match stop.status {
    :stands(_) => :stands
    :needs_confirming(_) => :needs_confirming
    :unanswered => :unanswered
    :waiting => {
      has_answer = memory.at(stop.place).any(answer => stop.question.kind.accepts(answer.value))
      if has_answer { :on_hold } else { :unanswered }
    }
  }
}
