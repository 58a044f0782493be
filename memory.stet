// Keeps each answer with the context that it was given in. This is all that an interview saves.

import json { Json }
import ./values { Fact, Place, Value }

// The earlier answers that a question's meaning depends on, sorted by place.
pub type Context = List<Fact>

pub data Answer { value: Value, context: Context }

// A round that can be put back. Its answers stay among the others, with `name` in place of
// `number`. `driver` is the place of its count or of its own yes/no, so it moves with the rounds
// around it.
pub data RemovedRound { driver: Place, number: Int, name: Text } where number >= 1

// A place has one answer for each context that it has been answered in, apart from those that
// superseded.stet explains. Nothing here records the route or the time of a change, which is why
// changing an answer back leaves no trace.
pub type Memory {
  internal answers: Map<Place, List<Answer>>,
  internal removed: List<RemovedRound> = [],  // The most recent is last.
}

pub Memory is Json { is_saved = true }

pub fn Memory.new() -> Memory {
  claim every place: Place { result.at(place).is_empty() }

  Memory { answers: Map() }
}

internal fn Memory.places(self) -> List<Place> {
  claim every place: Place { result.has(place) == @has(place) }

  @answers.keys()
}

// Returns the answers that were given at a place, in the order that their contexts first came up.
internal fn Memory.at(self, place: Place) -> [Answer] {
  from self

  if @answers.get(place) is some(answers) { answers } else { [] }
}

// Returns the value that was last given at a place in exactly this context.
internal fn Memory.recall(self, place: Place, context: Context) -> Value? {
  claim result == recalled(@at(place), context)
  claim (result is not none) == @at(place).any(answer => answer.context == context)
  claim if result is some(value) {
    @at(place).any(answer => answer.context == context and answer.value == value)
  }

  answers = @at(place)
  answers[try position_of(answers, context)].value
}

internal fn Memory.store(edit self, place: Place, context: Context, value: Value) {
  claim @recall(place, context) == value
  claim every other: Place { other == place or @at(other) == (old self).at(other) }
  claim every other: Context {
    other == context or @recall(place, other) == (old self).recall(place, other)
  }

  claim every answer in (old self).at(place) { answer.context == context or @at(place).has(answer) }

  edit answers = @answers.get_or_insert(place, [])
  if position_of(answers, context) is some(position) {
    answers[position].value = value
  } else {
    answers.push(Answer { value, context })
  }
}

// Visits every place that's mentioned, in a context too, with the value that it has there.
internal fn Memory.each_mention(self, visit: fn(Place, Value?)) {
  for round in @removed { visit(round.driver, none) }
  for place, answers in @answers {
    for answer in answers {
      visit(place, answer.value)
      for fact in answer.context { visit(fact.place, fact.value) }
    }
  }
}

fn position_of(answers: [Answer], context: Context) -> Size? {
  answers.find_where(answer => answer.context == context)
}

// The rest is only for claims.

// Whether a place has ever been answered.
internal spec fn Memory.has(self, place: Place) -> Bool { @answers.has(place) }

// The value that's stored under a context.
pub spec fn recalled(answers: [Answer], context: Context) -> Value? {
  answers.first_where(answer => answer.context == context)?.value
}

// This is `store` as a claim can call it. To a proof, it's none if the call doesn't return.
internal fn Memory.after_store(self, place: Place, context: Context, value: Value) -> Memory? {
  var memory = copy self
  memory.store(place, context, value)
  memory
}

internal proof fn storing_is_undone(
  memory: Memory,
  place: Place,
  context: Context,
  value: Value,
  original: Value,
) {
  require memory.recall(place, context) == original

  claim if memory.after_store(place, context, value) is some(changed)
      and changed.after_store(place, context, original) is some(back) {
    identical(back, memory)
  }
}
