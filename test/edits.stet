// Checks that an edit's time grows about in proportion to the saved progress. Two sizes are
// compared with each other, so the speed of the machine doesn't matter.

import json
import retrace { Context, Edit, Fact, Form, Interview, Memory, Step, Value, ask, at }

const small = 500
const scale = 64

// Sorting and cache misses make it about 3 * scale, and comparing every two places 64 * scale.
const most_time = 12 * scale

type Style = counted | add_another | listed

type Superlinear { call: Text }

Superlinear is Shown {
  fn text(self) -> Text { "{@call} grows faster than the saved progress" }
}

fn main() {
  for style in Style.all {
    (few, many) = (times(style, small), times(style, small * scale))
    for call, short in few {
      long = many.get(call) else panic("both sizes make the same calls")
      Console.print("{style}: {call} grew from {short} to {long}")
      if long > short * most_time { fail Superlinear { call: "{style}: {call}" } }
    }
  }
}

// Each edit is of the first round, so that all the others move.
fn times(style: Style, size: Size) -> Map<Text, Duration> {
  who = at("who")
  changes: List<(Text, Edit)> = if style == :listed {
    [("renaming", :rename(who, "1", "one")), ("renaming back", :rename(who, "one", "1"))]
  } else {
    [("removing", :remove(who, 1)), ("putting back", :put_back(who))]
  }

  var interview = finished(style, size), best = Map<Text, Duration>()
  for _ in 0..3 {
    for (name, change) in changes {
      time(edit best, "a preview of {name}", () => { _ = interview.preview_edit(change) })
      time(edit best, name, () => interview.apply(change))
    }
  }

  _ = interview.submit()
  best
}

fn time<E>(edit best: Map<Text, Duration>, name: Str, call: fn() fails E) fails E {
  start = Clock.monotonic()
  call()
  taken = Clock.monotonic() - start
  best[name] = min(best.get(name) else taken, taken)
}

// The rent's context has everyone's name.
fn form(style: Style, size: Size) -> Form {
  body: List<Step> = [ask("name", "", :text), ask("job", "", :text, depends_on: ["name"])]
  rent = ask("rent", "", :text, depends_on: ["name"])
  Form(match style {
    :counted => [ask("who", "", :number(0, size)), :times("who", body), rent]
    :add_another => [:while_yes("who", body + [ask("who", "", :yes_no)]), rent]
    :listed => [ask("who", "", :list), :for_each("who", body), rent]
  })
}

// The answers go in by way of JSON, since each call of `answer` retraces the route.
fn finished(style: Style, size: Size) -> Interview {
  rounds = List.filled_by(size, index => "{index + 1}")
  names = rounds.map(round => Fact { place: at("name", [round]), value: :text("person {round}") })
  var entries = List<Text>()
  if style == :counted { entries.push(entry("who", [], :number(size))) }
  if style == :listed { entries.push(entry("who", [], :items(rounds))) }
  for index, round in rounds {
    entries.push(entry("name", [round], names[index].value))
    entries.push(entry("job", [round], :text("cook"), [names[index]]))
    if style == :add_another {
      entries.push(entry("who", [round], :yes_no(index + 1 < size)))
    }
  }

  entries.push(entry("rent", [], :text("900"), names.sorted_by(fact => fact.place)))
  Interview.resume(form(style, size), json.decode<Memory>("\{\"answers\":[{entries.join(",")}]}"))
}

fn entry(id: Str, rounds: List<Text>, value: Value, context: Context = []) -> Text {
  answer = "\{\"value\":{json.encode(value)},\"context\":{json.encode(context)}}"
  "[{json.encode(at(id, rounds))},[{answer}]]"
}
