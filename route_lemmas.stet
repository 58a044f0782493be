// The lemmas about routes, which are never compiled.

part of route

// What's stored at a place has no effect on how the route gets there, or on the context there.
pub proof fn keeps_its_context(
  form: Form,
  place: Place,
  one: Route,
  one_memory: Memory,
  other: Route,
  other_memory: Memory,
) {
  require one.follows(form), one.is_justified_by(one_memory)
  require other.follows(form), other.is_justified_by(other_memory)
  require every elsewhere: Place {
    elsewhere == place or one_memory.at(elsewhere) == other_memory.at(elsewhere)
  }

  claim if one.stop(place) is some(stop) {
    other.stop(place) is some(same)
      and same.question == stop.question
      and same.context == stop.context
  }

  if one.stops.find_where(stop => stop.place == place) is some(at) {
    agree_up_to(form, place, one, one_memory, other, other_memory, at)
    prove is_reached(form, other.stops[..at], other.stops[at])
  }
}

proof fn agree_up_to(
  form: Form,
  place: Place,
  one: Route,
  one_memory: Memory,
  other: Route,
  other_memory: Memory,
  count: Int,
) {
  require one.follows(form), one.is_justified_by(one_memory)
  require other.follows(form), other.is_justified_by(other_memory)
  require every elsewhere: Place {
    elsewhere == place or one_memory.at(elsewhere) == other_memory.at(elsewhere)
  }

  require 0 <= count <= one.stops.size, every at in 0..count { one.stops[at].place != place }
  decreases count

  claim count <= other.stops.size
  claim identical(replayed(form, one.stops[..count]), replayed(form, other.stops[..count]))
  claim every at in 0..count { other.stops[at].place != place }

  if count > 0 {
    last = count - 1
    agree_up_to(form, place, one, one_memory, other, other_memory, last)
    prove is_reached(form, one.stops[..last], one.stops[last])
    prove is_reached(form, other.stops[..last], other.stops[last])
  }
}

// Whether a cursor knows what became of these stops, and of no others.
spec fn has_met(cursor: Cursor, stops: [Stop]) -> Bool {
  (every key: Place {
    every fact: Fact {
      cursor.knows(key, fact)
        == any stop in stops { stop.place.is_under(key) and stop.passes_on(fact) }
    }
  })
    and every key: Place {
      every stop in stops {
        stop.status is :stands(_) or not stop.place.is_under(key) or cursor.is_unsettled(key)
      }
    }
}

proof fn takes_one_step(form: Form, earlier: [Stop], stop: Stop, before: Cursor, after: Cursor) {
  require before.is_on(form), before.is_placed(form), before.is_informed(form)
  require has_met(before, earlier), are_contexts_right(form, earlier)
  require before.slot is some(slot)
    and slot.question == stop.question
    and slot.place == stop.place
    and slot.context == stop.context
    and after.has_learned(before, slot, stop.status.value())

  claim has_met(after, earlier + [stop])
  claim are_contexts_right(form, earlier + [stop])

  if before.slot is some(slot) and slot.context is some(context) {
    looks_in_shared_rounds(before, form, slot, context)
  }

  prove stop.has_right_context(form, earlier)
}

// All that's in a context is an answer that stands earlier on the route.
pub proof fn context_stands(form: Form, route: Route, at: Int) {
  require route.has_right_contexts(form), 0 <= at < route.stops.size
  decreases at

  claim if route.stops[at].context is some(context) {
    every fact in context { stands_in(route.stops[..at], fact) }
  }

  prove every earlier in 0..at {
    if route.stops[earlier].context is some(context) {
      every fact in context { stands_in(route.stops[..earlier], fact) }
    }
  } by {
    context_stands(form, route, earlier)
  }
}

// A context has the answer to each question that it names, unless that's in some other round.
pub proof fn context_is_complete(form: Form, route: Route, at: Int) {
  require route.has_right_contexts(form), route.is_on(form)
  require every each in route.stops { each.context is not none or each.status is :waiting }
  require 0 <= at < route.stops.size

  spec stop = route.stops[at]
  claim every other in route.stops[..at] { stop.takes_account_of(other) }

  prove stop.is_on(form) and stop.has_right_context(form, route.stops[..at])
  prove every other in route.stops[..at] { stop.takes_account_of(other) } by {
    prove other.is_on(form)
    if stop.question.depends_on.has(other.question.id) and other.place.is_in_line_with(stop.place) {
      prove form.meaning_of(other.question.id, stop.place).rounds.size <= other.place.rounds.size
    }
  }
}
