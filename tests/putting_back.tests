// Putting a round back into an "add another" section mustn't cost anyone their place.

import ../retrace { Form, Interview, Value, ask, at }
import ./helpers { outline, reply, submitted }

const more = at("more")
const year = at("year")

// The form is finished for 2025, and each yes/no needs confirming in another year.
fn yearly(names: [Text]) -> Interview {
  var interview = Interview(Form([
    ask("year", "", :number(2025, 2027)),
    :while_yes("more", [ask("name", "", :text), ask("more", "", :yes_no, depends_on: ["year"])]),
  ]))

  interview.answer(year, :number(2025))
  for index, name in names {
    reply(edit interview, [:text(name), :yes_no(index + 1 < names.size)])
  }

  interview
}

test "someone can't be put back ahead of an earlier person who's on hold" {
  var interview = yearly(["Ann", "Bob", "Cy"])
  interview.apply(:remove(more, 3))
  interview.answer(year, :number(2026))
  expect interview.apply(:put_back(more)) fails _

  interview.confirm(at("more", ["1"]))
  interview.apply(:put_back(more))
  expect outline(interview)
    == "year=2026 name[1]=Ann more[1]=yes name[2]=Bob more[2]=yes name[3]=Cy more[3]~no"

  interview.confirm(at("more", ["3"]))
  interview.answer(year, :number(2025))
  expect submitted(interview) == "year=2025 name[1]=Ann more[1]=yes name[2]=Bob more[2]=no"
}
