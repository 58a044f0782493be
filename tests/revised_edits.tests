import json
import ../retrace { Form, Interview, Step, ask, at }
import ./helpers { expect_same, numbers, outline, reply, submitted, texts }

const people = at("people")

fn counted(body: List<Step>) -> Form {
  Form([ask("people", "", :number(0, 9)), :times("people", body)])
}

fn names_only() -> Form { counted([ask("name", "", :text)]) }

fn with_jobs() -> Form {
  counted([ask("name", "", :text), ask("job", "", :text, ["name"])])
}

fn workers() -> Interview {
  var interview = Interview(with_jobs())
  reply(edit interview, numbers([2]) + texts(["Ann", "vet", "Bob", "cook"]))
  interview
}

test "what was saved before there were edits can be edited" {
  saved = """
    \{"answers":[
      [\{"question":"people","rounds":[]},[\{"value":\{"number":2},"context":[]}]],
      [\{"question":"name","rounds":["2"]},[\{"value":\{"text":"Bob"},"context":[]}]]]}
    """

  var interview = Interview.resume(names_only(), json.decode(saved))
  interview.apply(:remove(people, 1))
  expect submitted(interview) == "people=1 name[1]=Bob"
}

test "a place that the form no longer has stays where it is, and its context follows the edit" {
  var interview = Interview.resume(names_only(), workers().memory)
  expect interview.preview_edit(:remove(people, 1)).taken_away == [at("name", ["1"])]
  interview.apply(:remove(people, 1))
  expect interview.stored(at("job", ["2"]))[0].context[0].place == at("name", ["1"])

  // Ann's job is left in Bob's round, but it doesn't count, and its context says whose it is.
  interview = Interview.resume(with_jobs(), interview.memory)
  expect outline(interview) == "people=1 name[1]=Bob job[1]~vet"
  expect "{interview.stored(at("job", ["1"]))[0].context[0]}" == "name[removed #1] = Ann"
}

test "an answer that was left behind when its round was put back never goes to someone else" {
  var interview = workers()
  interview.apply(:remove(people, 1))
  interview = Interview.resume(names_only(), interview.memory)
  interview.apply(:put_back(people))
  interview.apply(:remove(people, 2))

  interview = Interview.resume(with_jobs(), interview.memory)
  interview.apply(:put_back(people))
  expect interview.stop(at("job", ["2"]))?.status == :unanswered
  expect interview.stored(at("job", ["removed #1"]))[0].value == :text("vet")
}

test "the rounds of a list that's revised into a count are all kept, whatever they're called" {
  items: List<Text> = [
    "1",
    "2",
    "02",
    "+2",
    "-1",
    "Rex",
    "removed #1",
    "{Int.max_value() - 1}",
    "{Int.max_value()}",
  ]
  listed = Form([ask("people", "", :list), :for_each("people", [ask("name", "", :text)])])
  var interview = Interview(listed)
  interview.answer(people, :items(items))
  reply(edit interview, items.map(item => :text(item)))

  interview = Interview.resume(names_only(), interview.memory)
  interview.answer(people, :number(2))
  before = interview
  interview.apply(:remove(people, 1))
  expect interview.stored(at("name", ["02"]))[0].value == :text("02")
  interview.apply(:put_back(people))
  expect_same(interview, before)
}

test "putting back doesn't overflow on an old item that's the largest number" {
  largest = "{Int.max_value()}"
  var interview = workers()
  interview.apply(:remove(people, 1))

  listed = Form([ask("pets", "", :list), :for_each("pets", [ask("name", "", :text)])])
  interview = Interview.resume(listed, interview.memory)
  reply(edit interview, [:items([largest]), :text("Max")])

  interview = Interview.resume(with_jobs(), interview.memory)
  interview.apply(:put_back(people))
  expect interview.submit() == workers().submit()
  expect interview.stored(at("name", ["removed #1"]))[0].value == :text("Max")
}
