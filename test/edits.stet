// Checks that an edit's time grows about in proportion to the saved progress. Two sizes are
// compared with each other, so the speed of the machine doesn't matter.

import json
import retrace { Context, Edit, Fact, Form, Interview, Memory, Place, Step, Value, ask, at }

const small = 500
const scale = 64

// Sorting and cache misses make it about 3 * scale, and comparing every two places 64 * scale.
const most_time = 12 * scale

type Style = counted | add_another | listed

type Superlinear { call: Text }

Superlinear is Shown {
  fn text(self) -> Text { "{@call} grows faster than the saved progress" }
}

fn main() {
  for style in Style.all {
    compare("{style}", times(style, small), times(style, small * scale))
  }

  compare(
    "both spellings",
    times_with_both_spellings(small),
    times_with_both_spellings(small * scale),
  )
}

fn compare(title: Str, few: Map<Text, Duration>, many: Map<Text, Duration>) {
  for call, short in few {
    long = many.get(call) else panic("both sizes make the same calls")
    Console.print("{title}: {call} grew from {short} to {long}")
    if long > short * most_time { fail Superlinear { call: "{title}: {call}" } }
  }
}

// Each edit is of the first round, so that all the others move.
fn times(style: Style, size: Size) -> Map<Text, Duration> {
  who = at("who")
  var changes: List<(Text, Edit)> = if style == :listed {
    [("renaming", :rename(who, "1", "one")), ("renaming back", :rename(who, "one", "1"))]
  } else {
    [("removing", :remove(who, 1)), ("putting back", :put_back(who))]
  }

  name = at("name", ["1"])
  changes += [
    ("correcting", :correct(name, "Ann")),
    ("correcting back", :correct(name, "person 1")),
  ]

  var interview = finished(style, size), best = Map<Text, Duration>()
  for _ in 0..3 {
    for (call, change) in changes {
      time(edit best, "a preview of {call}", () => { _ = interview.preview_edit(change) })
      time(edit best, call, () => interview.apply(change))
    }
  }

  _ = interview.submit()
  best
}

// Two places have answers from many years, and each year has the same pay under each spelling.
fn times_with_both_spellings(years: Size) -> Map<Text, Duration> {
  job = Form([
    ask("year", "", :number(1, years)),
    ask("employer", "", :text, depends_on: ["year"]),
    ask("pay", "", :text, depends_on: ["employer"]),
  ])

  var employers = List<Text>(), pays = List<Text>()
  for number in 1..=years {
    year = Fact { place: at("year"), value: :number(number) }
    employers.push(answer(:text("Ldt"), [year]))
    for spelling in ["Ltd", "Ldt"] {
      employer = Fact { place: at("employer"), value: :text(spelling) }
      pays.push(answer(:text("pay of {number}"), [employer, copy year]))
    }
  }

  memory = saved([
    entry("year", [], :number(1)),
    history(at("employer"), employers),
    history(at("pay"), pays),
  ])
  change = Edit.correct(at("employer"), "Ltd")
  var best = Map<Text, Duration>()
  for _ in 0..3 {
    var interview = Interview.resume(job, memory)
    time(edit best, "a preview of correcting", () => { _ = interview.preview_edit(change) })
    time(edit best, "correcting", () => interview.apply(change))
  }

  best
}

fn time<E>(edit best: Map<Text, Duration>, name: Str, call: fn() fails E) fails E {
  start = Clock.monotonic()
  call()
  taken = Clock.monotonic() - start
  best[name] = min(best.get(name) else taken, taken)
}

// The rent's context has everyone's name.
fn form(style: Style, size: Size) -> Form {
  body: List<Step> = [ask("name", "", :text), ask("job", "", :text, depends_on: ["name"])]
  rent = ask("rent", "", :text, depends_on: ["name"])
  Form(match style {
    :counted => [ask("who", "", :number(0, size)), :times("who", body), rent]
    :add_another => [:while_yes("who", body + [ask("who", "", :yes_no)]), rent]
    :listed => [ask("who", "", :list), :for_each("who", body), rent]
  })
}

// The answers go in by way of JSON, since each call of `answer` retraces the route.
fn finished(style: Style, size: Size) -> Interview {
  rounds = List.filled_by(size, index => "{index + 1}")
  names = rounds.map(round => Fact { place: at("name", [round]), value: :text("person {round}") })
  var entries = List<Text>()
  if style == :counted { entries.push(entry("who", [], :number(size))) }
  if style == :listed { entries.push(entry("who", [], :items(rounds))) }
  for index, round in rounds {
    entries.push(entry("name", [round], names[index].value))
    entries.push(entry("job", [round], :text("cook"), [names[index]]))
    if style == :add_another {
      entries.push(entry("who", [round], :yes_no(index + 1 < size)))
    }
  }

  entries.push(entry("rent", [], :text("900"), names.sorted_by(fact => fact.place)))
  Interview.resume(form(style, size), saved(entries))
}

fn saved(entries: [Text]) -> Memory { json.decode<Memory>("\{\"answers\":[{entries.join(",")}]}") }

fn entry(id: Str, rounds: List<Text>, value: Value, context: Context = []) -> Text {
  history(at(id, rounds), [answer(value, context)])
}

fn history(place: Place, answers: [Text]) -> Text { "[{json.encode(place)},[{answers.join(",")}]]" }

fn answer(value: Value, context: Context) -> Text {
  "\{\"value\":{json.encode(value)},\"context\":{json.encode(context)}}"
}
