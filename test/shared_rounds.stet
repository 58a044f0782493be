// Checks that going through the same pets again costs time and space in proportion to their number.
// Two sizes are compared with each other, so the speed of the machine doesn't matter.

import json
import retrace { Form, Interview, Step, ask, at }
import ./support/saves { Save }
import ./support/timing { fastest }

const scale = 16

// Growing with the square of the number would take 256 times as much.
const most_time = 4 * scale
const most_space = scale + 1

type Superlinear { what: Text }

Superlinear is Shown {
  fn text(self) -> Text { "{@what} grows faster than the number of pets" }
}

fn main() {
  (small, large) = (saved_size(20), saved_size(20 * scale))
  Console.print("the saved progress grew from {small} to {large} bytes")
  if large > small * most_space { fail Superlinear { what: "the saved progress" } }

  // In the second form, the section that's matched is inside one that isn't.
  check_time("the pets' form", kinds(), [])
  check_time("a kind for each year", :for_each("years", [kinds()]), ["2026"])
}

fn kinds() -> Step {
  :for_each("pets", [ask("kind", "", :one_of(["dog", "cat"]))])
}

fn pets_form(first: Step) -> Form {
  Form([
    ask("pets", "", :list),
    ask("years", "", :list),
    first,
    :for_each("pets", [
      :when(:equals("kind", :text("dog")), [ask("breed", "", :text)]),
      ask("food", "", :text, depends_on: ["kind"]),
    ]),
  ])
}

fn names(count: Size) -> List<Text> { List.filled_by(count, index => "pet{index.zero_pad(5)}") }

fn saved_size(count: Size) -> Size {
  var interview = Interview(pets_form(kinds()))
  interview.answer(at("pets"), :items(names(count)))
  interview.answer(at("years"), :items([]))
  while interview.next() is some(stop) { interview.answer(copy stop.place, :text("dog")) }
  json.encode(interview.memory).size
}

fn check_time(shape: Str, first: Step, outer: List<Text>) {
  (small, large) = (time_to_change(first, outer, 500), time_to_change(first, outer, 500 * scale))
  Console.print("{shape}: the time of a change grew from {small} to {large}")
  if large > small * most_time { fail Superlinear { what: "{shape}: the time of a change" } }
}

fn time_to_change(first: Step, outer: List<Text>, count: Size) -> Duration {
  places = names(count).map(name => at("kind", (copy outer) + [name]))
  var save = Save {}
  for place in places { save.add(place, :text("dog")) }

  var interview = Interview.resume(pets_form(first), save.memory())
  interview.answer(at("pets"), :items(names(count)))
  interview.answer(at("years"), :items(outer))
  fastest(5, () => interview.answer(places[0], :text("cat")))
}
