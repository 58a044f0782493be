// Keeps each answer with the context that it was given in, and decides what it's worth in another.

import json { Json }
import ./values { Fact, Kind, Place, Value }

// The earlier answers that a question's meaning depends on, sorted by place.
pub type Context = List<Fact>

pub data Answer { value: Value, context: Context }

pub type Status =
  | stands(Value)             // It was given or confirmed in this very context, so it counts.
  | needs_confirming(Answer)  // This is the nearest answer that was given in another context.
  | unanswered
  | waiting  // The question depends on one that has no standing answer, so it can't be asked yet.

// Returns the value only if it counts.
pub fn Status.value(self) -> Value? {
  if self is :stands(value) { value } else { none }
}

// A place has one answer for each context that it has been answered in. Nothing here records the
// route or the time of a change, which is why changing an answer back leaves no trace.
pub type Memory { answers: Map<Place, List<Answer>> }

pub Memory is Json { is_saved = true }

pub fn Memory.new() -> Memory { Memory { answers: Map() } }

internal fn Memory.places(self) -> List<Place> { @answers.keys() }

// Returns the answers that were given at a place, in the order that their contexts first came up.
internal fn Memory.at(self, place: Place) -> [Answer] {
  from self

  if @answers.get(place) is some(answers) { answers } else { [] }
}

// Returns the value that was last given at a place in exactly this context.
internal fn Memory.recall(self, place: Place, context: Context) -> Value? {
  answers = @at(place)
  answers[try position_of(answers, context)].value
}

internal fn Memory.store(edit self, place: Place, context: Context, value: Value) {
  edit answers = @answers.get_or_insert(place, [])
  if position_of(answers, context) is some(position) {
    answers[position].value = value
  } else {
    answers.push(Answer { value, context })
  }
}

// An answer that doesn't fit the question's kind is ignored, since it may have been stored under
// an earlier version of the form.
internal fn Memory.status(self, place: Place, kind: Kind, context: Context?) -> Status {
  known = context else return :waiting
  if @recall(place, known) is some(value) and kind.accepts(value) { return :stands(value) }
  if nearest(@at(place), kind, known) is some(answer) { return :needs_confirming(answer) }
  :unanswered
}

fn position_of(answers: [Answer], context: Context) -> Size? {
  answers.find_where(answer => answer.context == context)
}

// Returns the answer whose context has most in common with this one. The later one wins a tie.
fn nearest(answers: [Answer], kind: Kind, context: Context) -> Answer? {
  facts = Set.of(context)
  var best: Answer? = none, most_shared = 0
  for answer in answers {
    shared_count = answer.context.count(fact => facts.has(fact))
    if kind.accepts(answer.value) and shared_count >= most_shared {
      best = answer
      most_shared = shared_count
    }
  }

  best
}
