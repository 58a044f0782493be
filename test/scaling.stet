// Checks that no call on a large interview takes much longer than retracing its route does. The
// times are compared with each other, so the speed of the machine doesn't matter.

import retrace { Fact, Form, Interview, Place, Step, ask, at }
import ./support/saves { Save }
import ./support/timing { fastest }

const size = 20_000
const runs = 3

// These calls take up to 5 times as long as `answer`, and over 50 if they compare every two places.
const most_retraces = 20

type TooSlow { call: Text }

TooSlow is Shown {
  fn text(self) -> Text { "{@call} takes over {most_retraces} times as long as answer" }
}

// In each of these, a change of year leaves every branch undecided, with an answer inside it.
fn main() {
  check_calls("a branch in each round", branch_in_each_round())
  check_calls("branches in nested rounds", branches_in_nested_rounds())
  check_calls("branches one after another", branches_in_a_row())
}

fn branch_in_each_round() -> Interview {
  section = Step.times("count", branch(""))
  var places = List<Place>()
  for round in 1..=size {
    places.extend([at("paid", ["{round}"]), at("wage", ["{round}"])])
  }

  finished([section], places)
}

fn branches_in_nested_rounds() -> Interview {
  var places = List<Place>()
  for round in 1..=size {
    places.extend([at("paid", ["1", "{round}"]), at("wage", ["1", "{round}"])])
  }

  // The question that would go round again is skipped.
  never_more = Step.when(:any_of([]), [ask("more", "", :yes_no)])
  finished([:while_yes("more", [:times("count", branch("")), never_more])], places)
}

fn branches_in_a_row() -> Interview {
  var steps = List<Step>(), places = List<Place>()
  for number in 1..=size {
    steps.append(branch("{number}"))
    places.extend([at("paid{number}"), at("wage{number}")])
  }

  finished(steps, places)
}

fn branch(suffix: Str) -> List<Step> {
  [
    ask("paid{suffix}", "", :yes_no, depends_on: ["year"]),
    :when(:equals("paid{suffix}", :yes_no(true)), [ask("wage{suffix}", "", :yes_no, ["year"])]),
  ]
}

// Answers yes at each place.
fn finished(steps: [Step], places: [Place]) -> Interview {
  year = Fact { place: at("year"), value: :number(2026) }
  var save = Save {}
  save.add(year.place, year.value)
  save.add(at("count"), :number(size))
  for place in places { save.add(place, :yes_no(true), [copy year]) }

  first: List<Step> = [ask("year", "", :number(2026, 2027)), ask("count", "", :number(0, size))]
  interview = Interview.resume(Form(first + steps), save.memory())
  _ = interview.submit()
  interview
}

fn check_calls(shape: Str, before: Interview) {
  var after = copy before
  year = at("year")
  retrace = fastest(runs, () => after.answer(year, :number(2027)))
  check("{shape}: submit", retrace, fastest(runs, () => { _ = before.submit() }))
  check("{shape}: fates", retrace, fastest(runs, () => { _ = after.fates() }))
  check("{shape}: preview", retrace, fastest(runs, () => {
    _ = before.preview(year, :number(2027))
  }))

  check("{shape}: preview back", retrace, fastest(runs, () => {
    _ = after.preview(year, :number(2026))
  }))
}

fn check(call: Str, retrace: Duration, taken: Duration) {
  Console.print("{call} took {taken}, and answer {retrace}")
  if taken > retrace * most_retraces { fail TooSlow { call } }
}
