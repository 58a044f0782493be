// Says what has become of each answer, including those that are off the route, and what a change
// does to them.

import ./form { Form }
import ./gaps { GapIndex }
import ./memory { Memory }
import ./route { Route, Stop }
import ./values { Place }

pub type Fate =
  | stands
  | needs_confirming
  | unanswered  // It's on the route, with no answer to offer.
  | on_hold     // It has an answer, whose fate depends on an earlier question that isn't settled.
  | dormant     // It has an answer, but the route doesn't go there.

pub fn of(form: Form, memory: Memory, route: Route) -> Map<Place, Fate> {
  claim every place: Place { result.get(place) == fate_at(form, memory, route, place) }

  var fates = Map<Place, Fate>()
  for stop in route.stops {
    _ = fates.get_or_insert(stop.place, fate_on_route(memory, stop))
  }

  undecided = GapIndex(route.gaps)
  places = memory.places()
  for at, place in places {
    invariant every other: Place {
      fates.get(other)
        == if route.stop(other) is not none or places[..at].has(other) {
          fate_at(form, memory, route, other)
        } else {
          none
        }
    }

    if fates.has(place) { continue }
    fates[place] = if undecided.covers(form, place) { :on_hold } else { :dormant }
  }

  fates
}

// Returns the dormant ones of some places that have answers, without working out every other fate.
pub fn dormant_among(form: Form, route: Route, places: [Place]) -> Set<Place> {
  undecided = GapIndex(route.gaps)
  var dormant = Set.of(places.filter(place => not undecided.covers(form, place)))
  for stop in route.stops { _ = dormant.swap_remove(stop.place) }
  dormant
}

// The fate of a place, or none if it's off the route and has never been answered.
pub spec fn fate_at(form: Form, memory: Memory, route: Route, place: Place) -> Fate? {
  stop = route.stop(place) else {
    if not memory.has(place) { return none }
    return if route.gaps.any(gap => gap.covers(form, place)) { :on_hold } else { :dormant }
  }

  match stop.status {
    :stands(_) => :stands
    :needs_confirming(_) => :needs_confirming
    :waiting if memory.at(place).any(answer => stop.question.kind.accepts(answer.value)) => :on_hold
    :waiting | :unanswered => :unanswered
  }
}

fn fate_on_route(memory: Memory, stop: Stop) -> Fate {
  match stop.status {
    :stands(_) => :stands
    :needs_confirming(_) => :needs_confirming
    :unanswered => :unanswered
    :waiting => {
      has_answer = memory.at(stop.place).any(answer => stop.question.kind.accepts(answer.value))
      if has_answer { :on_hold } else { :unanswered }
    }
  }
}

// What a change would do to the other questions. A place whose fate stays the same is only listed
// if it would join the route, or if another answer would stand there.
pub data Preview {
  to_answer: List<Place> = [],
  to_confirm: List<Place> = [],
  on_hold: List<Place> = [],  // This leaves out dormant answers that would stay off the route.
  dormant: List<Place> = [],
  restored: List<Place> = [],    // A stored answer would stand again, perhaps in place of another.
  taken_away: List<Place> = [],  // A removal takes their answers. They're numbered as before it.
  next: Place?,                  // This is none if the interview could be submitted.
  is_route_known: Bool,          // If it isn't, more questions may follow than are listed here.
}

// One state of an interview.
pub data Snapshot { memory: read Memory, route: read Route }

pub fn compare(form: Form, before: Snapshot, after: Snapshot, changed: Place) -> Preview {
  claim result.next == after.route.next()?.place and result.is_route_known == after.route.is_known()
  claim result.taken_away.is_empty()
  claim every place: Place {
    result.tells_of(place, news_of(form, before, after, changed, place))
  }

  old_fates = of(form, before.memory, before.route)
  new_fates = of(form, after.memory, after.route)
  reached = newly_reached(before.route, after.route)
  news(old_fates, new_fates, reached, after.route, [changed])
}

// Lists the changes of fate, apart from those at the changed places. `route` is the new one.
pub fn news(
  old_fates: Map<Place, Fate>,
  new_fates: Map<Place, Fate>,
  reached: Set<Place>,
  route: Route,
  changed: [Place],
) -> Preview {
  claim result.next == route.next()?.place and result.is_route_known == route.is_known()
  claim result.taken_away.is_empty()
  claim every place: Place {
    result.tells_of(place, news_at(old_fates, new_fates, reached, changed, place))
  }

  var preview = Preview { next: route.next()?.place, is_route_known: route.is_known() }
  for place, fate in new_fates {
    invariant every other: Place {
      _rest.has(other)
        or preview.tells_of(other, news_at(old_fates, new_fates, reached, changed, other))
    }

    invariant every other: Place { not _rest.has(other) or preview.tells_of(other, none) }

    old_fate = old_fates.get(place)
    is_news = old_fate != fate or (fate is (:stands | :on_hold) and reached.has(place))
    if not is_news or changed.has(place) { continue }
    match fate {
      :stands => preview.restored.push(place)
      :needs_confirming => preview.to_confirm.push(place)
      :unanswered => preview.to_answer.push(place)
      :on_hold => if old_fate != :dormant or reached.has(place) { preview.on_hold.push(place) }
      :dormant => preview.dormant.push(place)
    }
  }

  preview
}

// Returns the places on the new route that the old one didn't reach, or reached in another context.
pub fn newly_reached(before: Route, after: Route) -> Set<Place> {
  claim every place: Place { result.has(place) == is_newly_reached(before, after, place) }

  positions = positions_on(before)
  var places = Set<Place>()

  // This goes backward so that, like `Route.stop`, it ends up with a place's first stop.
  for at, stop in reverse after.stops {
    invariant every place: Place {
      places.has(place)
        == (after.stops[at..].first_where(each => each.place == place) is some(first)
          and not (before.stop(place) is some(was) and was.context == first.context))
    }

    if positions.get(stop.place) is some(was) and before.stops[was].context == stop.context {
      _ = places.swap_remove(stop.place)
    } else {
      places.add(stop.place)
    }
  }

  places
}

fn positions_on(route: Route) -> Map<Place, Int> {
  claim every place: Place {
    result.get(place) == route.stops.find_where(stop => stop.place == place)
  }

  var positions = Map<Place, Int>()
  for at, stop in route.stops {
    invariant every place: Place {
      positions.get(place) == route.stops[..at].find_where(each => each.place == place)
    }

    _ = positions.get_or_insert(stop.place, at)
  }

  positions
}

// The rest is only for claims.

// The fate that a preview has to report for a place, or none if it mustn't list it.
pub spec fn news_of(
  form: Form,
  before: Snapshot,
  after: Snapshot,
  changed: Place,
  place: Place,
) -> Fate? {
  was = fate_at(form, before.memory, before.route, place)
  fate = try fate_at(form, after.memory, after.route, place)
  if place == changed { return none }
  if fate is (:stands | :on_hold) and is_newly_reached(before.route, after.route, place) {
    return fate
  }

  if fate == was or (was == :dormant and fate == :on_hold) { none } else { fate }
}

// This is `news_of`, for fates that have been worked out already.
spec fn news_at(
  old_fates: Map<Place, Fate>,
  new_fates: Map<Place, Fate>,
  reached: Set<Place>,
  changed: [Place],
  place: Place,
) -> Fate? {
  was = old_fates.get(place)
  fate = try new_fates.get(place)
  if changed.has(place) { return none }
  if fate is (:stands | :on_hold) and reached.has(place) { return fate }
  if fate == was or (was == :dormant and fate == :on_hold) { none } else { fate }
}

// Whether a place is in the list for this fate, and in no other.
pub spec fn Preview.tells_of(self, place: Place, fate: Fate?) -> Bool {
  @restored.has(place) == (fate == :stands)
    and @to_confirm.has(place) == (fate == :needs_confirming)
    and @to_answer.has(place) == (fate == :unanswered)
    and @on_hold.has(place) == (fate == :on_hold)
    and @dormant.has(place) == (fate == :dormant)
}

// Whether all that a preview says is true of this state. It may not say all that it should.
internal spec fn Preview.comes_true(self, form: Form, memory: Memory, route: Route) -> Bool {
  @next == route.next()?.place and @is_route_known == route.is_known() and every place: Place {
    @tells_of(place, none) or @tells_of(place, fate_at(form, memory, route, place))
  }
}

spec fn is_newly_reached(before: Route, after: Route, place: Place) -> Bool {
  after.stop(place) is some(stop)
    and not (before.stop(place) is some(was) and was.context == stop.context)
}
