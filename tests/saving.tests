import json
import ../retrace { Context, Form, Interview, Memory, Value, ask, at }
import ./helpers { outline, resumed, say }

fn first_version() -> Form {
  Form([
    ask("country", "", :text),
    ask("plan", "", :one_of(["solo", "team"])),
    :when(:equals("plan", :text("team")), [ask("seats", "", :text)]),
    ask("price", "", :text, depends_on: ["country"]),
  ])
}

fn under_way() -> Interview {
  var interview = Interview(first_version())
  say(edit interview, [("country", "FR"), ("plan", "team"), ("seats", "5"), ("price", "9")])
  say(edit interview, [("plan", "solo")])
  interview
}

test "a saved interview resumes exactly, dormant answers and all" {
  var interview = resumed(first_version(), under_way())
  expect interview == under_way()
  say(edit interview, [("plan", "team")])
  expect outline(interview) == "country=FR plan=team seats=5 price=9"
}

test "what was saved in the first release can still be read" {
  saved = """
    \{"answers":[
      [\{"question":"country","rounds":[]},[\{"value":\{"text":"DE"},"context":[]}]],
      [\{"question":"price","rounds":[]},[\{"value":\{"text":"9"},"context":[
        \{"place":\{"question":"country","rounds":[]},"value":\{"text":"FR"}}]}]]]}
    """

  expect outline(Interview.resume(first_version(), json.decode(saved)))
    == "country=DE plan? price~9"
}

fn pets_form() -> Form {
  Form([
    ask("insured", "", :yes_no),
    ask("days", "", :many_of(["Mon", "Fri"])),
    ask("pets", "", :list),
    :for_each("pets", [
      ask("toys", "", :number(0, 9), depends_on: ["insured"]),
      :times("toys", [ask("cost", "", :number(Int.min_value(), Int.max_value()), ["toys"])]),
    ]),
  ])
}

test "the first release's JSON is read for every kind of value, and inside nested sections" {
  insured = `{"place":{"question":"insured","rounds":[]},"value":{"yes_no":true}}`
  toys = `{"place":{"question":"toys","rounds":["Tom"]},"value":{"number":1}}`
  saved = """
    \{"answers":[
      [\{"question":"insured","rounds":[]},[\{"value":\{"yes_no":true},"context":[]}]],
      [\{"question":"days","rounds":[]},[\{"value":\{"items":["Fri","Mon"]},"context":[]}]],
      [\{"question":"pets","rounds":[]},[\{"value":\{"items":["Tom","Rex"]},"context":[]}]],
      [\{"question":"toys","rounds":["Tom"]},[\{"value":\{"number":1},"context":[{insured}]}]],
      [\{"question":"cost","rounds":["Tom","1"]},
        [\{"value":\{"number":-7},"context":[{insured},{toys}]}]]]}
    """

  expect outline(Interview.resume(pets_form(), json.decode(saved)))
    == "insured=yes days=Fri, Mon pets=Tom, Rex toys[Tom]=1 cost[Tom][1]=-7 toys[Rex]?"
}

test "odd names of rounds and the largest numbers are saved exactly" {
  name = each("", " ", "1", "a][b", "\"\\\n", "é🐈")
  cost = Value.number(each(Int.min_value(), Int.max_value(), (1 << 53) + 1))
  var interview = Interview(pets_form())
  interview.answer(at("insured"), :yes_no(false))
  interview.answer(at("pets"), :items([name]))
  interview.answer(at("toys", [name]), :number(1))
  interview.answer(at("cost", [name, "1"]), cost)

  later = resumed(pets_form(), interview)
  expect later == interview and later.value(at("cost", [name, "1"])) == cost
}

test "a context reads back from its JSON as it was" {
  context = copy try under_way().stop(at("price"))?.context
  expect not context.is_empty() and json.decode<Context>(json.encode(context)) == context
}

test "other JSON isn't mistaken for an empty memory" {
  expect json.decode<Memory>(each(`{}`, `[]`, "")) fails json.Error { .. }
}

test "under a revised form, only the answers that still mean the same stand" {
  revised = Form([
    ask("country", "", :text),
    ask("city", "", :text),
    ask("plan", "", :one_of(["basic", "team"])),
    ask("price", "", :text, depends_on: ["country", "city"]),
  ])

  var interview = Interview.resume(revised, under_way().memory)
  say(edit interview, [("city", "Nice")])
  expect outline(interview) == "country=FR city=Nice plan? price~9"
  expect interview.fates().get(at("seats")) == :dormant
}

test "a list that's revised into a many_of keeps its answer, even if that isn't sorted" {
  var interview = Interview(Form([ask("days", "", :list)]))
  interview.answer(at("days"), :items(["Mon", "Fri"]))

  interview = Interview.resume(Form([ask("days", "", :many_of(["Mon", "Fri"]))]), interview.memory)
  expect outline(interview) == "days~Mon, Fri"
  interview.confirm(at("days"))
  expect outline(interview) == "days=Fri, Mon"
}

test "an answer to a question that was removed is dormant, even while the route is undecided" {
  revised =
    Form([ask("kind", "", :text), :when(:equals("kind", :text("x")), [ask("seats", "", :text)])])
  fates = Interview.resume(revised, under_way().memory).fates()
  expect fates.get(at("seats")) == :on_hold and fates.get(at("price")) == :dormant
}
