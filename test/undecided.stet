// Checks README.md's promise about previews, while each of many rounds has a large block that's
// undecided. The calls are compared with each other, so the speed of the machine doesn't matter.

import retrace { Condition, Edit, Form, Interview, Place, Preview, Step, Value, ask, at }
import unix
import ./support/timing { Timings }

const people = 100_000
const block_size = 100
const most_times = 5

// The block in each round. Of `small_branches`, the one that's undecided has many inside it.
type Shape = branch | small_branches | counted | listed | add_another

// The answer that skips the first person's block, and one that enters it.
data Gate { place: Place, shut: Value, open: Value }

type TooCostly { call: Text }

TooCostly is Shown {
  fn text(self) -> Text {
    "{@call} takes over {most_times} times as much as it's compared with"
  }
}

fn main() {
  // The peak never goes down, so the answers come first, and the copies that are timed come last.
  for shape in Shape.all { _ = started(shape) }
  check_memory()
  check_result()
  for shape in Shape.all { check_times(shape) }
}

fn check_memory() {
  for_answers = peak_memory()
  for shape in Shape.all {
    interview = started(shape)
    _ = interview.preview(gate(shape).place, gate(shape).open)
    _ = interview.fates()
    Console.print("{shape}: the peak grew from {for_answers} to {peak_memory()} bytes")
    if peak_memory() > for_answers * most_times { fail TooCostly { call: "{shape}: memory" } }
  }
}

fn check_result() {
  to_answer = List.filled_by(block_size, index => at("q{index}", ["1"]))
  expected = Preview { to_answer, next: to_answer[0], is_route_known: false }
  preview = started(:branch).preview(at("works", ["1"]), :yes_no(true))
  if preview != expected {
    panic("the preview should have just the first person's questions")
  }
}

fn check_times(shape: Shape) {
  before = started(shape)
  Gate { place, open, .. } = gate(shape)
  removal = Edit.remove(at("people"), 1)
  var timings = Timings {}
  for _ in 0..5 {
    var answered = copy before, edited = copy before
    timings.time("answer", () => answered.answer(place, open))
    timings.time("preview", () => { _ = before.preview(place, open) })
    timings.time("fates", () => { _ = before.fates() })
    timings.time("apply", () => edited.apply(removal))
    timings.time("preview_edit", () => { _ = before.preview_edit(removal) })
  }

  for (call, basis) in [("preview", "answer"), ("fates", "answer"), ("preview_edit", "apply")] {
    (taken, usual) = (timings.of(call), timings.of(basis))
    Console.print("{shape}: {call} took {taken}, and {basis} {usual}")
    if taken > usual * most_times { fail TooCostly { call: "{shape}: {call}" } }
  }
}

// Only the first person has answered.
fn started(shape: Shape) -> Interview {
  section = Step.times("people", round(shape))
  form = Form([ask("people", "", :number(0, 1_000_000)), section], max_rounds: 2_000_000)
  var interview = Interview(form)
  interview.answer(at("people"), :number(people))
  interview.answer(gate(shape).place, gate(shape).shut)
  interview
}

fn round(shape: Shape) -> List<Step> {
  questions = List.filled_by(block_size, index => ask("q{index}", "", :text))
  works = ask("works", "", :yes_no)
  is_working = Condition.equals("works", :yes_no(true))
  match shape {
    :branch => [works, :when(is_working, questions)]
    :small_branches => [works, :when(is_working, questions.map(each => :when(is_working, [each])))]
    :counted => [ask("jobs", "", :number(0, 2)), :times("jobs", questions)]
    :listed => [ask("jobs", "", :list), :for_each("jobs", questions)]
    :add_another => [:while_yes("works", [works, :when(is_working, questions)])]
  }
}

fn gate(shape: Shape) -> Gate {
  match shape {
    :branch | :small_branches => {
      Gate { place: at("works", ["1"]), shut: :yes_no(false), open: :yes_no(true) }
    }
    :counted => Gate { place: at("jobs", ["1"]), shut: :number(0), open: :number(1) }
    :listed => Gate { place: at("jobs", ["1"]), shut: :items([]), open: :items(["cook"]) }
    :add_another => Gate {
      place: at("works", ["1", "1"]),
      shut: :yes_no(false),
      open: :yes_no(true),
    }
  }
}

fn peak_memory() -> Int {
  :ok(_, _, bytes) = Process.resource_usage() else panic("a process can read its own usage")
  bytes
}
