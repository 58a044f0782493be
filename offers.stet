// Decides what the stored answers are worth to a question in its present context: whether one
// stands, and if not, which to offer.

import ./memory { Answer, Context, Memory }
import ./superseded
import ./values { Kind, Place, Value }

pub type Status =
  | stands(Value)             // It was given or confirmed in this very context, so it counts.
  | needs_confirming(Answer)  // This is the nearest stored answer, and it doesn't count yet.
  | unanswered
  | waiting  // The question depends on one that has no standing answer, so it can't be asked yet.

// Returns the value only if it counts.
pub fn Status.value(self) -> Value? {
  if self is :stands(value) { value } else { none }
}

// An answer that doesn't fit the question's kind is ignored, since it may have been stored under
// an earlier version of the form. One that fits but isn't sorted, as a `list` needn't be, is only
// offered. If it stood, changing it and changing it back would sort it, and alter later contexts.
pub fn status_at(memory: Memory, place: Place, kind: Kind, context: Context?) -> Status {
  claim justifies(memory, result, place, kind, context)

  known = context else return :waiting
  if memory.recall(place, known) is some(value) and kind.is_normal(value) { return :stands(value) }
  if nearest(memory.at(place), kind, known) is some(answer) { return :needs_confirming(answer) }
  :unanswered
}

// Returns the answer whose context has most in common with this one. The later one wins a tie.
fn nearest(answers: [Answer], kind: Kind, context: Context) -> Answer? {
  claim (result is not none) == answers.any(answer => kind.accepts(answer.value))
  claim if result is some(answer) { answers.has(answer) and kind.accepts(answer.value) }
  claim if result is some(answer) { is_nearest(answer, answers, kind, context) }

  facts = Set.of(context)
  var best: Size? = none, most_shared = 0
  for at, answer in answers {
    invariant if best is none {
      most_shared == 0 and every passed in answers[..at] { not kind.accepts(passed.value) }
    }

    invariant if best is some(offer) {
      offer < at
        and kind.accepts(answers[offer].value)
        and most_shared == in_common(answers[offer], context)
        and is_nearest(answers[offer], answers[..at], kind, context)
    }

    shared_count = answer.context.count(fact => facts.has(fact))
    prove shared_count == in_common(answer, context)
    if kind.accepts(answer.value) and shared_count >= most_shared {
      best = at
      most_shared = shared_count
    }
  }

  superseded.first_that_fits(answers, try best, kind)
}

// The rest is only for claims.

// Whether a question in this context rightly has this status.
pub spec fn justifies(
  memory: Memory,
  status: Status,
  place: Place,
  kind: Kind,
  context: Context?,
) -> Bool {
  known = context else return status is :waiting
  if memory.recall(place, known) is some(value) and kind.is_normal(value) {
    return status is :stands(standing) and standing == value
  }

  match status {
    :needs_confirming(offer) => {
      memory.at(place).has(offer)
        and kind.accepts(offer.value)
        and is_nearest(offer, memory.at(place), kind, known)
    }
    :unanswered => not memory.at(place).any(answer => kind.accepts(answer.value))
    :stands(_) | :waiting => false
  }
}

// Whether no answer that fits has more in common with this context than the offer does.
spec fn is_nearest(offer: Answer, answers: [Answer], kind: Kind, context: Context) -> Bool {
  opaque

  every other in answers {
    not kind.accepts(other.value) or in_common(other, context) <= in_common(offer, context)
  }
}

spec fn in_common(answer: Answer, context: Context) -> Int {
  answer.context.count(fact => context.has(fact))
}
