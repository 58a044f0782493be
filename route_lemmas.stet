// The lemmas about routes, which are never compiled.

part of route

// What's stored at a place has no effect on how the route gets there, or on the context there.
pub proof fn keeps_its_context(
  form: Form,
  place: Place,
  one: Route,
  one_memory: Memory,
  other: Route,
  other_memory: Memory,
) {
  require one.follows(form), one.is_justified_by(one_memory)
  require other.follows(form), other.is_justified_by(other_memory)
  require every elsewhere: Place {
    elsewhere == place or one_memory.at(elsewhere) == other_memory.at(elsewhere)
  }

  claim if one.stop(place) is some(stop) {
    other.stop(place) is some(same)
      and same.question == stop.question
      and same.context == stop.context
  }

  if one.stops.find_where(stop => stop.place == place) is some(at) {
    agree_up_to(form, place, one, one_memory, other, other_memory, at)
    prove is_reached(form, other.stops[..at], other.stops[at])
  }
}

proof fn agree_up_to(
  form: Form,
  place: Place,
  one: Route,
  one_memory: Memory,
  other: Route,
  other_memory: Memory,
  count: Int,
) {
  require one.follows(form), one.is_justified_by(one_memory)
  require other.follows(form), other.is_justified_by(other_memory)
  require every elsewhere: Place {
    elsewhere == place or one_memory.at(elsewhere) == other_memory.at(elsewhere)
  }

  require 0 <= count <= one.stops.size, every at in 0..count { one.stops[at].place != place }
  decreases count

  claim count <= other.stops.size
  claim identical(replayed(form, one.stops[..count]), replayed(form, other.stops[..count]))
  claim every at in 0..count { other.stops[at].place != place }

  if count > 0 {
    last = count - 1
    agree_up_to(form, place, one, one_memory, other, other_memory, last)
    prove is_reached(form, one.stops[..last], one.stops[last])
    prove is_reached(form, other.stops[..last], other.stops[last])
  }
}

// Whether a cursor knows what became of these stops, and of no others.
spec fn has_met(form: Form, cursor: Cursor, stops: [Stop]) -> Bool {
  (every key: Lookup {
    every fact: Fact {
      cursor.knows(key, fact)
        == any stop in stops { key.covers(form, stop.place) and stop.passes_on(fact) }
    }
  })
    and every key: Lookup {
      every stop in stops {
        stop.status is :stands(_) or not key.covers(form, stop.place) or cursor.is_unsettled(key)
      }
    }
}

proof fn takes_one_step(form: Form, earlier: [Stop], stop: Stop, before: Cursor, after: Cursor) {
  require before.is_on(form), before.is_placed(form), before.is_informed(form)
  require has_met(form, before, earlier), are_contexts_right(form, earlier)
  require every other in earlier { other.is_on(form) }
  require before.slot is some(slot)
    and slot.question == stop.question
    and slot.place == stop.place
    and slot.context == stop.context
    and after.has_learned(form, before, slot, stop.status.value())

  claim has_met(form, after, earlier + [stop])
  claim are_contexts_right(form, earlier + [stop])

  if before.slot is some(slot) {
    prove every id in stop.question.depends_on {
      every other in earlier {
        before.key_for(form, id).covers(form, other.place)
          == (other.place.question == id and form.means(stop.place, other.place))
      }
    } by {
      looks_in_shared_rounds(before, form, slot, id, other.place)
    }
  }

  prove stop.has_right_context(form, earlier)
}

// All that's in a context is an answer that stands earlier on the route.
pub proof fn context_stands(form: Form, route: Route, at: Int) {
  require route.has_right_contexts(form), 0 <= at < route.stops.size
  decreases at

  claim if route.stops[at].context is some(context) {
    every fact in context { stands_in(route.stops[..at], fact) }
  }

  prove every earlier in 0..at {
    if route.stops[earlier].context is some(context) {
      every fact in context { stands_in(route.stops[..earlier], fact) }
    }
  } by {
    context_stands(form, route, earlier)
  }
}

// A context has the answer to each question that it names, unless that's in some other round.
pub proof fn context_is_complete(form: Form, route: Route, at: Int) {
  require route.has_right_contexts(form), route.is_on(form)
  require every each in route.stops { each.context is not none or each.status is :waiting }
  require 0 <= at < route.stops.size

  spec stop = route.stops[at]
  claim every other in route.stops[..at] { stop.takes_account_of(form, other) }
}
