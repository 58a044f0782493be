// Retraces the route through a form from the stored answers.

part route_lemmas

import ./cursor { Cursor, looks_in_shared_rounds, passes_on }
import ./form { Form, Question }
import ./gaps { Gap }
import ./lookups { Lookup }
import ./memory { Context, Memory }
import ./offers { Status }
import ./values { Fact, Place, Value }

// A question on the route. `context` is none exactly when its status is `waiting`.
pub data Stop { question: Frozen<Question>, place: Place, context: Context?, status: Status }

pub data Route { stops: List<Stop>, gaps: List<Gap> }

pub fn retrace(form: Form, memory: Memory) -> Route {
  claim result.is_justified_by(memory)
  claim result.follows(form)
  claim result.is_never_stuck() and result.is_on(form)
  claim result.has_right_contexts(form)

  var stops = List<Stop>(), cursor = Cursor.start(form)
  while cursor.slot is some(slot) {
    invariant identical(replayed(form, stops), some(cursor))
    invariant if all_stand(stops) { cursor.is_clear() and cursor.can_ask() }
    invariant waits_only_for_earlier(stops)

    // Each context comes out right because the cursor knows what became of just these stops.
    invariant cursor.is_placed(form) and cursor.is_informed(form) and has_met(form, cursor, stops)

    spec earlier = stops
    spec before = cursor
    status = offers.status_at(memory, slot.place, slot.question.kind, slot.context)
    stops.push(Stop { question: slot.question, place: slot.place, context: slot.context, status })
    cursor = cursor.after(form, status.value())
    proof takes_one_step(form, earlier, stops[stops.size - 1], before, cursor)
  }

  Route { stops, gaps: cursor.gaps }
}

// The first stop that doesn't stand is never waiting, since all that it could wait for stands.
pub fn Route.next(self) -> read Stop? { @stops.first_where(stop => stop.status is not :stands(_)) }

pub fn Route.stop(self, place: Place) -> read Stop? {
  from self

  @stops.first_where(stop => stop.place == place)
}

pub fn Route.is_known(self) -> Bool { @gaps.is_empty() }

// The rest is only for claims.

// Whether each stop has the status that the stored answers give it.
pub spec fn Route.is_justified_by(self, memory: Memory) -> Bool {
  every stop in @stops {
    offers.justifies(memory, stop.status, stop.place, stop.question.kind, stop.context)
  }
}

// Whether each stop has the form's question for its place.
pub spec fn Route.is_on(self, form: Form) -> Bool {
  opaque

  every stop in @stops { stop.is_on(form) }
}

spec fn Stop.is_on(self, form: Form) -> Bool {
  form.asks(@question)
    and @place.question == @question.id
    and @place.rounds.size == form.scope_of(@question.id).size
}

// Whether each context has just the answers that its question depends on, and their own contexts.
pub spec fn Route.has_right_contexts(self, form: Form) -> Bool { are_contexts_right(form, @stops) }

spec fn are_contexts_right(form: Form, stops: [Stop]) -> Bool {
  opaque

  every at, stop in stops { stop.has_right_context(form, stops[..at]) }
}

spec fn Stop.has_right_context(self, form: Form, earlier: [Stop]) -> Bool {
  context = @context else return true
  (every other in earlier { not @depends_on(form, other) or other.status is :stands(_) })
    and every fact: Fact {
      context.has(fact)
        == any other in earlier { @depends_on(form, other) and other.passes_on(fact) }
    }
}

// Whether the other question is one that this one names, and isn't in another round of its series.
spec fn Stop.depends_on(self, form: Form, other: Stop) -> Bool {
  @question.depends_on.has(other.place.question) and form.means(@place, other.place)
}

spec fn Stop.passes_on(self, fact: Fact) -> Bool {
  passes_on(@place, @context, @status.value(), fact)
}

// Whether a fact is the standing answer at one of these stops.
pub spec fn stands_in(stops: [Stop], fact: Fact) -> Bool {
  any stop in stops {
    stop.place == fact.place and stop.status.value() == fact.value
  }
}

// Whether this stop's context has the other's answer, if it has a context and names that question.
// It says nothing of two that are in different rounds of one series.
pub spec fn Stop.takes_account_of(self, form: Form, other: Stop) -> Bool {
  if @context is some(context) and @depends_on(form, other) {
    other.status is :stands(value) and context.has(Fact { place: other.place, value })
  }
}

// Whether a question waits, or a block is undecided, only while some other question is open.
pub spec fn Route.is_never_stuck(self) -> Bool {
  opaque

  waits_only_for_earlier(@stops) and (@gaps.is_empty() or not all_stand(@stops))
}

spec fn waits_only_for_earlier(stops: [Stop]) -> Bool {
  every at, stop in stops { stop.context is not none or not all_stand(stops[..at]) }
}

spec fn all_stand(stops: [Stop]) -> Bool {
  every stop in stops { stop.status is :stands(_) }
}

// Whether these are the questions and gaps that a cursor reaches, given the values that stand.
pub spec fn Route.follows(self, form: Form) -> Bool {
  (every at in 0..@stops.size { is_reached(form, @stops[..at], @stops[at]) })
    and replayed(form, @stops) is some(cursor)
    and cursor.slot is none
    and identical(cursor.gaps, @gaps)
}

spec fn is_reached(form: Form, earlier: [Stop], stop: Stop) -> Bool {
  replayed(form, earlier) is some(cursor)
    and cursor.slot is some(slot)
    and slot.question == stop.question
    and slot.place == stop.place
    and slot.context == stop.context
}

spec fn replayed(form: Form, stops: [Stop]) -> Cursor? {
  last = stops.last() else return started(form)
  advanced(try replayed(form, stops[..stops.size - 1]), form, last.status.value())
}

// To a proof, these two are none if the call doesn't return.
fn started(form: Form) -> Cursor? { Cursor.start(form) }
fn advanced(cursor: Cursor, form: Form, value: Value?) -> Cursor? { cursor.after(form, value) }
