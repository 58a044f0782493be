// Checks that a correction never costs an answer, now or when other circumstances return, by
// comparing an interview with a twin that keeps the old spelling.

import random
import ../retrace { Condition, Form, Interview, Step, Value }
import ./helpers { likely_stop, values_at }
import ./random_forms { random_texts, random_value }

fn is_tested(id: Str, steps: [Step]) -> Bool {
  steps.any(step => match step {
    :ask(_) => false
    :when(condition, body) => names(condition, id) or is_tested(id, body)
    :either(condition, body, otherwise) => names(condition, id) or is_tested(id, body + otherwise)
    :for_each(_, body) | :times(_, body) | :while_yes(_, body) => is_tested(id, body)
  })
}

fn names(condition: Condition, id: Str) -> Bool {
  match condition {
    :equals(named, _) | :includes(named, _) | :at_least(named, _) => named == id
    :custom(ids, _) => ids.has(id)
    :all_of(parts) | :any_of(parts) | :none_of(parts) => parts.any(part => names(part, id))
  }
}

test "unless a condition looks, all that would stand without a correction stands with it" (
  seed: u32,
) {
  set_time_limit(120s)
  steps = random_texts(seed)
  var rng = random.new(Int(seed) + 1), twin = Interview(Form(steps))
  for _ in 0..150 {
    stop = likely_stop(edit rng, twin)
    twin.answer(stop.place, random_value(edit rng, stop.question.kind))
  }

  candidates = twin.stops().filter(stop => {
    stop.question.kind == :text
      and stop.status is :stands(_)
      and not is_tested(stop.question.id, steps)
  })

  mended = copy rng.choice(candidates)?.place else return
  old_value = twin.value(mended)
  var new_text = if old_value == :text("x") { "y" } else { "x" }
  var interview = copy twin

  // The other spelling may have different answers. A third has none.
  interview.apply(:correct(mended, new_text)) catch :answers_clash(_) {
    new_text = "w"
    interview.apply(:correct(mended, new_text))
  }

  for place, _ in twin.fates() {
    expect place == mended or Set.of(values_at(interview, place)) == Set.of(values_at(twin, place))
  }

  for _ in 0..60 {
    expect twin.next() is not none or interview.next() is none
    for stop in twin.stops() {
      value = stop.status.value() else continue
      is_respelled = stop.place == mended and value == old_value
      expect interview.value(stop.place) == if is_respelled { :text(new_text) } else { value }
    }

    // Typing the other spelling would be a change for the twin alone.
    stop = likely_stop(edit rng, twin)
    if stop.place == mended and stop.status is :stands(_) { continue }
    value = if stop.place == mended {
      Value.text("z")
    } else {
      random_value(edit rng, stop.question.kind)
    }

    twin.answer(stop.place, value)
    interview.answer(stop.place, value)
  }
}
