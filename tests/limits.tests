// The limits that README.md warns of. Each was looked at by the owner, and is meant to stay.

import ../retrace { Form, Interview, Preview, ask, at }
import ./helpers { expect_refused, expect_same, numbers, outline, reply, submitted, texts }
import ./samples { asked_before_each, yearly }

const year = at("year")
const people = at("people")

test "a round whose own yes/no doesn't stand is put back with its old no on offer" {
  var interview = yearly(["Ann", "Bob", "Cy"])
  interview.apply(:remove(at("more"), 3))
  interview.answer(at("more", ["2"]), :yes_no(true))
  reply(edit interview, [:text("Di"), :yes_no(false)])
  interview.answer(year, :number(2026))
  for round in ["1", "2"] { interview.confirm(at("more", [round])) }

  interview.apply(:put_back(at("more")))
  expect outline(interview)
    == "year=2026 name[1]=Ann more[1]=yes name[2]=Bob more[2]=yes name[3]=Cy more[3]~no"
  expect interview.preview(at("more", ["3"]), :yes_no(false))
    == Preview { dormant: [at("name", ["4"]), at("more", ["4"])], next: none, is_route_known: true }

  interview.answer(at("more", ["3"]), :yes_no(true))
  expect interview.value(at("name", ["4"])) == :text("Di")
}

test "where the yes/no comes first, removing the closing round gives its no to the person before" {
  var interview = asked_before_each()
  before = interview
  expect interview.preview_edit(:remove(at("add"), 3)) == Preview {
    taken_away: [at("add", ["3"])],
    dormant: [at("name", ["2"])],
    next: none,
    is_route_known: true,
  }

  interview.apply(:remove(at("add"), 3))
  expect submitted(interview) == "add[1]=yes name[1]=Ann add[2]=no"
  interview.apply(:put_back(at("add")))
  expect_same(interview, before)
}

test "a removal takes whoever has that number in other circumstances too" {
  var interview = Interview(Form([
    ask("year", "", :number(2025, 2026)),
    ask("people", "", :number(0, 9)),
    :times("people", [ask("name", "", :text, depends_on: ["year"])]),
  ]))

  reply(edit interview, numbers([2025, 2]) + texts(["Ann", "Bob"]))
  interview.answer(year, :number(2026))
  reply(edit interview, texts(["Cy", "Di"]))
  interview.apply(:remove(people, 1))
  interview.answer(year, :number(2025))
  expect submitted(interview) == "year=2025 people=1 name[1]=Bob"

  interview.apply(:put_back(people))
  expect submitted(interview) == "year=2025 people=2 name[1]=Ann name[2]=Bob"
}

test "an answer that's a round's number doesn't follow an edit, but can depend on the names" {
  depends_on_name = each(false, true)
  var interview = Interview(Form([
    ask("people", "", :number(0, 9)),
    :times("people", [ask("name", "", :text)]),
    ask("payer", "", :number(1, 9), depends_on: if depends_on_name { ["name"] } else { [] }),
  ]))

  reply(edit interview, numbers([3]) + texts(["Ann", "Bob", "Cy"]) + numbers([2]))
  interview.apply(:remove(people, 1))
  payer = if depends_on_name { "payer~2" } else { "payer=2" }
  expect outline(interview) == "people=2 name[1]=Bob name[2]=Cy {payer}"
}

test "an item can't be renamed to a name that has answers, and answering with it revives them" {
  guests = at("guests")
  var interview =
    Interview(Form([ask("guests", "", :list), :for_each("guests", [ask("allergy", "", :text)])]))

  reply(edit interview, [:items(["John"]), :text("none")])
  interview.answer(guests, :items(["Jon"]))
  reply(edit interview, texts(["peanuts"]))
  expect_refused(interview, :rename(guests, "Jon", "John"), :name_in_use(guests))

  interview.answer(guests, :items(["John"]))
  expect submitted(interview) == "guests=John allergy[John]=none"
  expect interview.fates().get(at("allergy", ["Jon"])) == :dormant
}

fn price_form(depends_on: List<Text>) -> Form {
  Form([ask("country", "", :text), ask("price", "", :number(0, 99), depends_on)])
}

test "dropping a dependency can make an older answer stand" {
  var interview = Interview(price_form([]))
  reply(edit interview, [:text("US"), :number(40)])
  interview = Interview.resume(price_form(["country"]), interview.memory)
  interview.answer(at("price"), :number(55))

  interview = Interview.resume(price_form([]), interview.memory)
  expect submitted(interview) == "country=US price=40"
  interview = Interview.resume(price_form(["country"]), interview.memory)
  expect submitted(interview) == "country=US price=55"
}
