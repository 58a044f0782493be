// Checks that an edit's time grows about in proportion to the saved progress. Two sizes are
// compared with each other, so the speed of the machine doesn't matter.

import retrace { Edit, Fact, Form, Interview, Step, ask, at }
import ./support/saves { Save }
import ./support/timing { Timings }

const small = 500
const scale = 64

// Sorting and cache misses make it about 3 * scale, and comparing every two places 64 * scale.
const most_time = 12 * scale

type Style = counted | add_another | listed

type Superlinear { call: Text }

Superlinear is Shown {
  fn text(self) -> Text { "{@call} grows faster than the saved progress" }
}

fn main() {
  for style in Style.all {
    compare("{style}", times(style, small), times(style, small * scale))
  }

  compare(
    "both spellings",
    times_with_both_spellings(small),
    times_with_both_spellings(small * scale),
  )
}

fn compare(title: Str, few: Timings, many: Timings) {
  for call, short in few.best {
    long = many.of(call)
    Console.print("{title}: {call} grew from {short} to {long}")
    if long > short * most_time { fail Superlinear { call: "{title}: {call}" } }
  }
}

// Each edit is of the first round, so that all the others move.
fn times(style: Style, size: Size) -> Timings {
  who = at("who")
  var changes: List<(Text, Edit)> = if style == :listed {
    [("renaming", :rename(who, "1", "one")), ("renaming back", :rename(who, "one", "1"))]
  } else {
    [("removing", :remove(who, 1)), ("putting back", :put_back(who))]
  }

  name = at("name", ["1"])
  changes += [
    ("correcting", :correct(name, "Ann")),
    ("correcting back", :correct(name, "person 1")),
  ]

  var interview = finished(style, size), timings = Timings {}
  for _ in 0..3 {
    for (call, change) in changes {
      timings.time("a preview of {call}", () => { _ = interview.preview_edit(change) })
      timings.time(call, () => interview.apply(change))
    }
  }

  _ = interview.submit()
  timings
}

// Two places have answers from many years, and each year has the same pay under each spelling.
fn times_with_both_spellings(years: Size) -> Timings {
  job = Form([
    ask("year", "", :number(1, years)),
    ask("employer", "", :text, depends_on: ["year"]),
    ask("pay", "", :text, depends_on: ["employer"]),
  ])

  var save = Save {}
  save.add(at("year"), :number(1))
  for number in 1..=years {
    year = Fact { place: at("year"), value: :number(number) }
    save.add(at("employer"), :text("Ldt"), [year])
    for spelling in ["Ltd", "Ldt"] {
      employer = Fact { place: at("employer"), value: :text(spelling) }
      save.add(at("pay"), :text("pay of {number}"), [employer, copy year])
    }
  }

  memory = save.memory()
  change = Edit.correct(at("employer"), "Ltd")
  var timings = Timings {}
  for _ in 0..3 {
    var interview = Interview.resume(job, memory)
    timings.time("a preview of correcting", () => { _ = interview.preview_edit(change) })
    timings.time("correcting", () => interview.apply(change))
  }

  timings
}

// The rent's context has everyone's name.
fn form(style: Style, size: Size) -> Form {
  body: List<Step> = [ask("name", "", :text), ask("job", "", :text, depends_on: ["name"])]
  rent = ask("rent", "", :text, depends_on: ["name"])
  Form(match style {
    :counted => [ask("who", "", :number(0, size)), :times("who", body), rent]
    :add_another => [:while_yes("who", body + [ask("who", "", :yes_no)]), rent]
    :listed => [ask("who", "", :list), :for_each("who", body), rent]
  })
}

fn finished(style: Style, size: Size) -> Interview {
  rounds = List.filled_by(size, index => "{index + 1}")
  names = rounds.map(round => Fact { place: at("name", [round]), value: :text("person {round}") })
  var save = Save {}
  if style == :counted { save.add(at("who"), :number(size)) }
  if style == :listed { save.add(at("who"), :items(rounds)) }
  for index, round in rounds {
    save.add(at("name", [round]), names[index].value)
    save.add(at("job", [round]), :text("cook"), [names[index]])
    if style == :add_another { save.add(at("who", [round]), :yes_no(index + 1 < size)) }
  }

  save.add(at("rent"), :text("900"), names.sorted_by(fact => fact.place))
  Interview.resume(form(style, size), save.memory())
}
