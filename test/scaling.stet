// Checks that no call on a large interview takes much longer than retracing its route does. The
// times are compared with each other, so the speed of the machine doesn't matter.

import json { Json }
import retrace { Fact, Form, Interview, Memory, Place, Step, Value, ask, at }

const size = 20_000

// These calls take up to 5 times as long as `answer`, and over 50 if they compare every two places.
const most_retraces = 20

type TooSlow { call: Text }

TooSlow is Shown {
  fn text(self) -> Text { "{@call} takes over {most_retraces} times as long as answer" }
}

// In each of these, a change of year leaves every branch undecided, with an answer inside it.
fn main() {
  check_calls("a branch in each round", branch_in_each_round())
  check_calls("branches in nested rounds", branches_in_nested_rounds())
  check_calls("branches one after another", branches_in_a_row())
}

fn branch_in_each_round() -> Interview {
  section = Step.times("count", branch(""))
  var places = List<Place>()
  for round in 1..=size {
    places.extend([at("paid", ["{round}"]), at("wage", ["{round}"])])
  }

  finished([section], places)
}

fn branches_in_nested_rounds() -> Interview {
  var places = List<Place>()
  for round in 1..=size {
    places.extend([at("paid", ["1", "{round}"]), at("wage", ["1", "{round}"])])
  }

  // The question that would go round again is skipped.
  never_more = Step.when(:any_of([]), [ask("more", "", :yes_no)])
  finished([:while_yes("more", [:times("count", branch("")), never_more])], places)
}

fn branches_in_a_row() -> Interview {
  var steps = List<Step>(), places = List<Place>()
  for number in 1..=size {
    steps.append(branch("{number}"))
    places.extend([at("paid{number}"), at("wage{number}")])
  }

  finished(steps, places)
}

fn branch(suffix: Str) -> List<Step> {
  [
    ask("paid{suffix}", "", :yes_no, depends_on: ["year"]),
    :when(:equals("paid{suffix}", :yes_no(true)), [ask("wage{suffix}", "", :yes_no, ["year"])]),
  ]
}

// Answers yes at each place. It goes by way of JSON, since each call of `answer` retraces the
// route.
fn finished(steps: [Step], places: [Place]) -> Interview {
  year = json.encode(Fact { place: at("year"), value: :number(2026) })
  var entries = List<Text>()
  entries.push(entry(at("year"), :number(2026), ""))
  entries.push(entry(at("count"), :number(size), ""))
  for place in places { entries.push(entry(place, :yes_no(true), year)) }

  first: List<Step> = [ask("year", "", :number(2026, 2027)), ask("count", "", :number(0, size))]
  saved = json.decode<Memory>("\{\"answers\":[{entries.join(",")}]}")
  interview = Interview.resume(Form(first + steps), saved)
  _ = interview.submit()
  interview
}

fn entry(place: Place, value: Value, context: Str) -> Text {
  "[{json.encode(place)},[\{\"value\":{json.encode(value)},\"context\":[{context}]}]]"
}

fn check_calls(shape: Str, before: Interview) {
  var after = copy before
  year = at("year")
  retrace = fastest(() => after.answer(year, :number(2027)))
  check("{shape}: submit", retrace, fastest(() => { _ = before.submit() }))
  check("{shape}: fates", retrace, fastest(() => { _ = after.fates() }))
  check("{shape}: preview", retrace, fastest(() => { _ = before.preview(year, :number(2027)) }))
  check("{shape}: preview back", retrace, fastest(() => { _ = after.preview(year, :number(2026)) }))
}

fn check(call: Str, retrace: Duration, taken: Duration) {
  Console.print("{call} took {taken}, and answer {retrace}")
  if taken > retrace * most_retraces { fail TooSlow { call } }
}

fn fastest<E>(call: fn() fails E) -> Duration fails E {
  var best = 24h
  for _ in 0..3 {
    start = Clock.monotonic()
    call()
    best = min(best, Clock.monotonic() - start)
  }

  best
}
