import ../retrace { Form, Interview, Preview, Step, ask, at }
import ./helpers {
  expect_refused, expect_same, numbers, outline, reply, resumed, submitted, texts, values_at,
}

const people = at("people")

fn workers() -> Interview {
  var interview = Interview(Form([
    ask("people", "", :number(1, 4)),
    :times("people", [ask("age", "", :number(0, 99))]),
    :times("people", [:when(:at_least("age", 16), [ask("job", "", :text, depends_on: ["age"])])]),
    ask("tax", "", :text, depends_on: ["job"]),
    ask("rooms", "", :text, depends_on: ["people"]),
  ]))

  reply(edit interview, numbers([4, 40, 9, 16, 70]) + texts(["vet", "cook", "judge", "low", "5"]))
  interview.answer(people, :number(3))
  interview.confirm(at("tax"))
  interview.confirm(at("rooms"))
  interview
}

test "later rounds move up in every section and context, even dormant ones" {
  var interview = workers()
  interview.apply(:remove(people, 2))
  expect outline(interview) == "people=2 age[1]=40 age[2]=16 job[1]=vet job[2]=cook tax=low rooms~5"

  interview.answer(people, :number(3))
  expect submitted(interview)
    == "people=3 age[1]=40 age[2]=16 age[3]=70 job[1]=vet job[2]=cook job[3]=judge tax=low rooms=5"
}

fn debts() -> Interview {
  var interview = Interview(Form([
    ask("people", "", :number(1, 4)),
    :times("people", [:times("people", [ask("owes", "", :number(0, 99))])]),
  ]))

  reply(edit interview, numbers([3, 11, 12, 13, 21, 22, 23, 31, 32, 33]))
  interview
}

test "a section that's nested in itself loses the round at both depths, and gets it back" {
  var interview = debts()
  interview.apply(:remove(people, 2))
  expect submitted(interview) == "people=2 owes[1][1]=11 owes[1][2]=13 owes[2][1]=31 owes[2][2]=33"
  interview.apply(:remove(people, 1))
  expect submitted(interview) == "people=1 owes[1][1]=33"
  expect_refused(interview, :remove(people, 1), :count_out_of_range(people))

  interview.apply(:put_back(people))
  interview.apply(:put_back(people))
  expect_same(interview, debts())
  expect_refused(interview, :put_back(people), :nothing_to_put_back(people))
}

test "a preview lists what a removal takes away, but not what's been taken already" {
  var interview = debts()
  taken_away = [("1", "2"), ("2", "1"), ("2", "2"), ("2", "3"), ("3", "2")].map(
    ((debtor, lender)) => at("owes", [debtor, lender])
  )
  expect interview.preview_edit(:remove(people, 2))
    == Preview { taken_away, next: none, is_route_known: true }

  interview.apply(:remove(people, 2))
  expect interview.preview_edit(:remove(people, 1)).taken_away.map(place => "{place}")
    == ["owes[1][1]", "owes[1][2]", "owes[2][1]"]
}

test "a removal takes away dormant answers too, and nothing from an unanswered question" {
  var interview = workers()
  interview.answer(at("age", ["3"]), :number(15))
  interview.answer(at("age", ["2"]), :number(19))
  expect interview.preview_edit(:remove(people, 3)).taken_away
    == [at("age", ["3"]), at("job", ["3"])]
  expect interview.preview_edit(:remove(people, 2)).taken_away == [at("age", ["2"])]
}

test "a round can't be put back if the count is at the top of its range" {
  var interview = debts()
  interview.apply(:remove(people, 2))
  interview.answer(people, :number(4))
  expect_refused(interview, :put_back(people), :count_out_of_range(people))
}

test "only a round on the route can be removed" {
  round = each(Int.min_value(), 0, 4, Int.max_value())
  expect_refused(workers(), :remove(people, round), :no_such_round(people))
}

fn litters() -> Interview {
  var interview = Interview(Form([
    ask("pets", "", :list),
    :for_each("pets", [ask("litter", "", :number(0, 9))]),
    :for_each("pets", [:times("litter", [ask("name", "", :text)])]),
  ]))

  interview.answer(at("pets"), :items(["Rex", "Tom"]))
  reply(edit interview, numbers([2, 2]) + texts(["a", "b", "c", "d"]))
  interview
}

test "a removed round belongs to the round around it, and follows that when it's renamed" {
  var interview = litters()
  interview.apply(:remove(at("litter", ["Rex"]), 1))
  expect submitted(interview)
    == "pets=Rex, Tom litter[Rex]=1 litter[Tom]=2 name[Rex][1]=b name[Tom][1]=c name[Tom][2]=d"

  interview.apply(:rename(at("pets"), "Rex", "Max"))
  toms = at("litter", ["Tom"])
  expect_refused(interview, :put_back(toms), :nothing_to_put_back(toms))
  interview.apply(:put_back(at("litter", ["Max"])))
  expect submitted(interview)
    == "pets=Max, Tom litter[Max]=2 litter[Tom]=2 "
      + "name[Max][1]=a name[Max][2]=b name[Tom][1]=c name[Tom][2]=d"
}

test "a list's items aren't removed or put back by an edit, and nor is anything else" {
  named = each(at("pets"), at("litter"), at("name", ["Rex", "1"]), at("other"))
  expect_refused(litters(), :remove(named, 1), :no_such_section(named))
  expect_refused(litters(), :put_back(named), :no_such_section(named))
}

fn by_day(body: List<Step>) -> Form {
  Form([
    ask("day", "", :text),
    ask("people", "", :number(0, 20), depends_on: ["day"]),
    :times("people", body),
  ])
}

fn visitors() -> Interview {
  var interview = Interview(by_day([ask("name", "", :text)]))
  reply(edit interview, texts(["Sat"]) + numbers([3]) + texts(["Ann", "Bob", "Cy"]))
  interview
}

test "only the standing count changes, and an edit is refused if none stands" {
  var interview = visitors()
  interview.apply(:remove(people, 3))
  interview.answer(at("day"), :text("Sun"))
  expect_refused(interview, :remove(people, 1), :driver_does_not_stand(people))
  expect_refused(interview, :put_back(people), :driver_does_not_stand(people))

  interview.confirm(people)
  interview.apply(:remove(people, 1))
  expect values_at(interview, people) == numbers([2, 1])
}

test "a round that's put back follows the last one if there are now too few" {
  var interview = visitors()
  interview.apply(:remove(people, 3))
  interview.answer(people, :number(1))
  interview.apply(:put_back(people))
  interview.answer(people, :number(3))
  expect submitted(interview) == "day=Sat people=3 name[1]=Ann name[2]=Cy name[3]=Bob"
}

test "a removed round is saved, and is neither offered nor on hold" {
  var interview = visitors()
  interview.apply(:remove(people, 3))
  interview.answer(people, :number(3))
  expect outline(interview) == "day=Sat people=3 name[1]=Ann name[2]=Bob name[3]?"

  interview.answer(at("day"), :text("Sun"))
  expect interview.fates().get(at("name", ["2"])) == :on_hold
  expect interview.fates().get(at("name", ["removed #1"])) == :dormant

  interview = resumed(by_day([ask("name", "", :text)]), interview)
  interview.confirm(people)
  interview.apply(:put_back(people))
  expect outline(interview) == "day=Sun people=4 name[1]=Ann name[2]=Bob name[3]=Cy name[4]?"
}

test "an item that's named like a removed round isn't one" {
  var interview = Interview(Form([
    ask("day", "", :text),
    ask("pets", "", :list, depends_on: ["day"]),
    :for_each("pets", [ask("kind", "", :text)]),
  ]))

  reply(edit interview, [:text("Sat"), :items(["removed #1"]), :text("dog")])
  interview.answer(at("day"), :text("Sun"))
  expect interview.fates().get(at("kind", ["removed #1"])) == :on_hold
}

test "contexts still match when rounds move between 9 and 10, which sort the other way round" {
  var interview = Interview(Form([
    ask("people", "", :number(0, 20)),
    :times("people", [ask("age", "", :number(0, 99))]),
    :times("people", [:when(:at_least("age", 2), [ask("job", "", :text)])]),
    ask("tax", "", :text, depends_on: ["job"]),
  ]))

  reply(edit interview, numbers([11]) + numbers(List.filled_by(11, index => index + 1)))
  while interview.next() is not none { reply(edit interview, texts(["x"])) }
  interview.apply(:remove(people, 1))
  expect interview.next() is none
}

test "a round can be put back when its removal has closed the branch around its section" {
  var interview = Interview(Form([
    ask("people", "", :number(1, 4)),
    :when(:at_least("people", 2), [:times("people", [ask("name", "", :text)])]),
  ]))

  reply(edit interview, numbers([2]) + texts(["Ann", "Bob"]))
  before = interview
  interview.apply(:remove(people, 2))
  expect submitted(interview) == "people=1"
  interview.apply(:put_back(people))
  expect_same(interview, before)
}
