// Compares interviews on random forms with the slow model in model/.

import random
import ../retrace { Form, Interview }
import ./helpers { random_open_stop, resumed }
import ./model/comparisons { expect_agreement, take_turn, try_correction, try_edit }
import ./model/route { Model, replayed }
import ./random_forms { random_household, random_steps, random_texts, random_value }

test "an interview agrees with the model, whatever is answered, changed or confirmed" (seed: u32) {
  set_time_limit(120s)
  steps = random_steps(seed)
  var rng = random.new(Int(seed) + 1), interview = Interview(Form(steps))
  var model = replayed(steps, [])
  for _ in 0..40 { take_turn(edit rng, steps, edit interview, edit model) }
}

test "an interview agrees with the model, where many sections have the same driver" (seed: u32) {
  set_time_limit(120s)
  steps = random_household(seed)
  var rng = random.new(Int(seed) + 1), interview = Interview(Form(steps))
  var model = replayed(steps, [])
  for _ in 0..40 { take_turn(edit rng, steps, edit interview, edit model) }
}

test "an interview agrees with the model, as it's saved and resumed under revised forms" (
  seed: u32,
) {
  set_time_limit(120s)
  var rng = random.new(Int(seed) + 1), interview = Interview(Form([])), model = Model {}
  for version in [0, 1, 2, 0] {
    steps = random_steps(seed, version)
    interview = resumed(Form(steps), interview)
    model = replayed(steps, model.log)
    expect_agreement(interview, model)
    for _ in 0..12 { take_turn(edit rng, steps, edit interview, edit model) }
    expect resumed(Form(steps), interview) == interview
  }
}

test "edits agree with the model, and can be undone" (seed: u32, is_household: Bool) {
  set_time_limit(120s)
  steps = if is_household { random_household(seed, most_cars: 3) } else { random_steps(seed) }
  var rng = random.new(Int(seed) + 1), interview = Interview(Form(steps))
  var model = replayed(steps, [])
  for turn in 0..40 {
    take_turn(edit rng, steps, edit interview, edit model)
    if turn >= 10 { try_edit(edit rng, steps, edit interview, edit model) }
  }
}

test "edits agree with the model, as the interview is saved and resumed under revised forms" (
  seed: u32,
) {
  set_time_limit(120s)
  var rng = random.new(Int(seed) + 1), interview = Interview(Form([])), model = Model {}
  for version in [0, 1, 2, 0] {
    steps = random_steps(seed, version)
    interview = resumed(Form(steps), interview)
    model = replayed(steps, model.log, model.removals)
    expect_agreement(interview, model)
    for _ in 0..12 {
      take_turn(edit rng, steps, edit interview, edit model)
      try_edit(edit rng, steps, edit interview, edit model)
    }
  }
}

test "corrections agree with the model, among other edits and under revised forms" (seed: u32) {
  set_time_limit(120s)
  var rng = random.new(Int(seed) + 1), interview = Interview(Form([])), model = Model {}
  for version in [0, 0, 1, 0] {
    steps = random_texts(seed, version)
    interview = resumed(Form(steps), interview)
    model = replayed(steps, model.log, model.removals)
    expect_agreement(interview, model)
    for _ in 0..3 {
      for _ in 0..6 { take_turn(edit rng, steps, edit interview, edit model) }
      try_edit(edit rng, steps, edit interview, edit model)
      for _ in 0..2 { try_correction(edit rng, steps, edit interview, edit model) }
    }
  }
}

test "any answer can be changed and changed back, at any point" (seed: u32) {
  set_time_limit(120s)
  var rng = random.new(Int(seed) + 1), interview = Interview(Form(random_steps(seed)))
  for _ in 0..40 {
    stop = random_open_stop(edit rng, interview)
    if stop.status is :stands(original) {
      before = interview
      interview.answer(stop.place, random_value(edit rng, stop.question.kind))
      interview.answer(stop.place, original)
      expect interview == before
    }

    interview.answer(stop.place, random_value(edit rng, stop.question.kind))
  }
}
