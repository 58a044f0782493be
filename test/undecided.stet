// Checks README.md's promise about previews, while every one of many rounds has an undecided
// branch. The calls are compared with each other, so the speed of the machine doesn't matter.

import retrace { Edit, Form, Interview, Preview, Step, ask, at }
import unix

const people = 100_000
const branch_size = 100
const most_times = 5

type Broken { promise: Text }

Broken is Shown {
  fn text(self) -> Text { "it isn't true that {@promise}" }
}

fn main() {
  ids = List.filled_by(branch_size, index => "q{index}")
  var before = Interview(Form([
    ask("people", "", :number(0, 1_000_000)),
    :times("people", [
      ask("works", "", :yes_no),
      :when(:equals("works", :yes_no(true)), ids.map(id => ask(id, "", :text))),
    ]),
  ]))

  works = at("works", ["1"])
  before.answer(at("people"), :number(people))
  before.answer(works, :yes_no(false))
  answer_memory = peak_memory()

  to_answer = ids.map(id => at(id, ["1"]))
  expected = Preview { to_answer, next: to_answer[0], is_route_known: false }
  if before.preview(works, :yes_no(true)) != expected {
    fail Broken { promise: "the preview is right" }
  }

  _ = before.fates()
  Console.print("the peak memory grew from {answer_memory} to {peak_memory()} bytes")
  if peak_memory() > answer_memory * most_times { fail Broken { promise: "memory keeps up" } }

  var best = Map<Text, Duration>()
  removal = Edit.remove(at("people"), 1)
  for _ in 0..5 {
    var answered = copy before, edited = copy before
    time(edit best, "answer", () => answered.answer(works, :yes_no(true)))
    time(edit best, "preview", () => { _ = before.preview(works, :yes_no(true)) })
    time(edit best, "fates", () => { _ = before.fates() })
    time(edit best, "apply", () => edited.apply(removal))
    time(edit best, "preview_edit", () => { _ = before.preview_edit(removal) })
  }

  for (call, basis) in [("preview", "answer"), ("fates", "answer"), ("preview_edit", "apply")] {
    taken = best.get(call) else panic("it was timed")
    allowed = best.get(basis) else panic("it was timed")
    Console.print("{call} took {taken}, and {basis} {allowed}")
    if taken > allowed * most_times { fail Broken { promise: "{call} keeps up with {basis}" } }
  }
}

fn peak_memory() -> Int {
  :ok(_, _, bytes) = Process.resource_usage() else panic("a process can read its own usage")
  bytes
}

fn time<E>(edit best: Map<Text, Duration>, name: Str, call: fn() fails E) fails E {
  start = Clock.monotonic()
  call()
  taken = Clock.monotonic() - start
  best[name] = min(best.get(name) else taken, taken)
}
