// Superseded answers, which only come from old saves.
//
// A place has one answer for each context, and a correction is refused if it would bring two
// different ones into the same context. An earlier release went ahead, and kept both side by side.
// The first is the one that counts, and any behind it is superseded. A superseded answer:
// - never stands, since `Memory.recall` and `Memory.store` go to the first answer for a context;
// - never makes a correction clash, since that only compares `counting_values`;
// - is only offered if none in front of it fits, which `first_that_fits` sees to;
// - stays right behind the one that counts, since an edit keeps each context's answers in order.

import ./memory { Answer, Context, recalled }
import ./values { Kind, Value }

// Returns the value that counts in each context.
pub fn counting_values(answers: [Answer]) -> Map<Context, Value> {
  claim every context: Context { result.get(context) == recalled(answers, context) }

  var values = Map<Context, Value>()
  for answer in answers { _ = values.get_or_insert(answer.context, answer.value) }
  values
}

// Returns the first that fits, of the answer at a position and those that supersede it.
pub fn first_that_fits(answers: [Answer], at: Size, kind: Kind) -> Answer? {
  context = answers[at].context
  start = (answers[..at].find_last_where(other => other.context != context) else -1) + 1
  answers[start..at + 1].first_where(answer => kind.accepts(answer.value))
}
