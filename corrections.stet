// Says what each stored answer becomes when the spelling of a text is corrected.

import ./form { Form }
import ./memory { Answer, Context, Memory, recalled }
import ./merging { Merger }
import ./superseded
import ./values { Fact, Place, Value }

pub data Correction { place: Place, old_text: Text, new_text: Text }

fn Correction.value(self, place: Place, value: Value) -> Value {
  is_misspelled = place == @place and value is :text(text) and text == @old_text
  if is_misspelled { :text(@new_text) } else { value }
}

pub fn Correction.context(self, context: Context) -> Context {
  claim result == @respelling().context(context)

  context.map(fact => Fact { place: fact.place, value: @value(fact.place, fact.value) })
}

// Returns a place where two different answers would end up with one context, where only one can
// count.
pub fn Correction.first_clash(self, memory: Memory) -> Place? {
  claim if result is some(place) { @respelling().confuses(place, memory.at(place)) }
  claim (result is not none) == @respelling().has_clash_in(memory)

  for place, answers in memory.answers {
    if @clashes(place, answers) { return place }
  }

  none
}

fn Correction.clashes(self, place: Place, answers: [Answer]) -> Bool {
  claim result == @respelling().confuses(place, answers)

  if answers.size < 2 { return false }
  var values = Map<Context, Value>()
  counting = superseded.counting_values(answers)
  for context, value in counting {
    invariant every done: Context {
      if not _rest.has(done) and counting.get(done) is some(was) {
        values.get(@respelling().context(done)) == @respelling().value(place, was)
      }
    }

    invariant every merged: Context {
      if values.get(merged) is some(kept) {
        any done: Context {
          counting.get(done) is some(was)
            and @respelling().context(done) == merged
            and @respelling().value(place, was) == kept
        }
      }
    }

    respelled = @value(place, value)
    if values.get_or_insert(@context(context), respelled) != respelled { return true }
  }

  false
}

// Returns the same places, in the same order, with their answers respelled.
pub fn Correction.applied_to(self, form: Form, memory: Memory) -> Memory {
  claim every place: Place {
    @respelling().turns(place, memory.at(place), result.at(place))
  }

  claim @respelling().has_clash_in(memory) or @respelling().keeps_all(memory, result)

  merger = Merger(memory, Fact { place: @place, value: :text(@old_text) })
  var corrected = Map<Place, List<Answer>>()
  for place, answers in memory.answers {
    invariant every done: Place {
      if corrected.get(done) is some(after) {
        @respelling().confuses(done, memory.at(done))
          or @respelling().keeps(done, memory.at(done), after)
      }
    }

    corrected[place] = @answers(form, merger, place, answers)
  }

  Memory { answers: corrected, removed: memory.removed }
}

fn Correction.answers(
  self,
  form: Form,
  merger: Merger,
  place: Place,
  answers: [Answer],
) -> List<Answer> {
  claim @respelling().turns(place, answers, result)
  claim @respelling().confuses(place, answers) or @respelling().keeps(place, answers, result)

  respelled = answers.map(answer => Answer {
    value: @value(place, answer.value),
    context: @context(answer.context),
  })

  prove every context: Context {
    if not @respelling().confuses(place, answers) and recalled(answers, context) is some(value) {
      recalled(respelled, @respelling().context(context)) == @respelling().value(place, value)
    }
  } by {
    recalls_respelled(@respelling(), place, answers, respelled, context)
  }

  // A place that was answered under both spellings now has the same answer twice.
  if respelled.size > 1 { merger.merged(form, answers, respelled) } else { respelled }
}

// The rest is only for claims.

// What a correction is meant to do.
pub data Respelling { place: Place, old_text: Text, new_text: Text }

pub spec fn Correction.respelling(self) -> Respelling {
  Respelling { place: @place, old_text: @old_text, new_text: @new_text }
}

// Whether a place's answers are just its earlier ones, respelled, in any order.
pub spec fn Respelling.turns(self, place: Place, before: [Answer], after: [Answer]) -> Bool {
  (every was in before {
    any answer in after { @turns_one(place, was, answer) }
  })
    and every answer in after {
      any was in before { @turns_one(place, was, answer) }
    }
}

// Whether two of a place's contexts become one, though they have different answers.
pub spec fn Respelling.confuses(self, place: Place, answers: [Answer]) -> Bool {
  any one: Context {
    any other: Context {
      @context(one) == @context(other)
        and recalled(answers, one) is some(value)
        and recalled(answers, other) is some(rival)
        and @value(place, value) != @value(place, rival)
    }
  }
}

pub spec fn Respelling.has_clash_in(self, memory: Memory) -> Bool {
  any place: Place { @confuses(place, memory.at(place)) }
}

// Whether all that the earlier memory recalls is recalled by the later one, once it's respelled.
pub spec fn Respelling.keeps_all(self, before: Memory, after: Memory) -> Bool {
  every place: Place {
    every context: Context {
      if before.recall(place, context) is some(value) {
        after.recall(place, @context(context)) == @value(place, value)
      }
    }
  }
}

// Whether each context's answer is still the one for that context, once both are respelled.
spec fn Respelling.keeps(self, place: Place, before: [Answer], after: [Answer]) -> Bool {
  every context: Context {
    if recalled(before, context) is some(value) {
      recalled(after, @context(context)) == @value(place, value)
    }
  }
}

// The first answer to have a respelled context was also the first to have its old one.
proof fn recalls_respelled(
  respelling: Respelling,
  place: Place,
  before: [Answer],
  after: [Answer],
  context: Context,
) {
  require after.size == before.size and every at, was in before {
    after[at].context == respelling.context(was.context)
      and after[at].value == respelling.value(place, was.value)
  }

  claim if not respelling.confuses(place, before) and recalled(before, context) is some(value) {
    recalled(after, respelling.context(context)) == respelling.value(place, value)
  }

  if after.find_where(answer => answer.context == respelling.context(context)) is some(first) {
    prove recalled(before, before[first].context) == before[first].value
  }
}

spec fn Respelling.turns_one(self, place: Place, before: Answer, after: Answer) -> Bool {
  after.value == @value(place, before.value)
    and after.context.size == before.context.size
    and every at, fact in before.context {
      after.context[at].place == fact.place
        and after.context[at].value == @value(fact.place, fact.value)
    }
}

pub spec fn Respelling.context(self, context: Context) -> Context {
  context.map(fact => Fact { place: fact.place, value: @value(fact.place, fact.value) })
}

pub spec fn Respelling.value(self, place: Place, value: Value) -> Value {
  if place == @place and value == :text(@old_text) { :text(@new_text) } else { value }
}
