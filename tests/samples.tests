// Forms and finished interviews that the tests in several files start from.

import ../retrace { Form, Interview, Step, ask, at }
import ./helpers { reply }

pub fn pay_steps(bonus_depends_on: List<Text> = ["pay"]) -> List<Step> {
  [
    ask("employer", "", :text),
    ask("pay", "", :number(0, 999), depends_on: ["employer"]),
    ask("bonus", "", :number(0, 999), bonus_depends_on),
  ]
}

pub fn pension_form() -> Form {
  Form([
    ask("employer", "", :text),
    ask("pension", "", :yes_no),
    :when(:equals("pension", :yes_no(true)), [ask("scheme", "", :text, depends_on: ["employer"])]),
  ])
}

pub fn roles_form() -> Form {
  Form([
    ask("employer", "", :text),
    ask("roles", "", :number(0, 9)),
    :times("roles", [ask("role", "", :text, depends_on: ["employer"])]),
  ])
}

pub fn address_form() -> Form {
  Form([
    ask("country", "", :one_of(["France", "US"])),
    ask("city", "", :text, depends_on: ["country"]),
    ask("street", "", :text, depends_on: ["city"]),
  ])
}

// The form is finished for 2025, and each yes/no needs confirming in another year.
pub fn yearly(names: [Text]) -> Interview {
  var interview = Interview(Form([
    ask("year", "", :number(2025, 2027)),
    :while_yes("more", [ask("name", "", :text), ask("more", "", :yes_no, depends_on: ["year"])]),
  ]))

  interview.answer(at("year"), :number(2025))
  for index, name in names {
    reply(edit interview, [:text(name), :yes_no(index + 1 < names.size)])
  }

  interview
}

// The yes/no comes before the name, so Ann and Bob are followed by a round that only says no.
pub fn asked_before_each() -> Interview {
  var interview = Interview(Form([
    :while_yes("add", [
      ask("add", "", :yes_no),
      :when(:equals("add", :yes_no(true)), [ask("name", "", :text)]),
    ]),
  ]))

  reply(edit interview, [:yes_no(true), :text("Ann"), :yes_no(true), :text("Bob"), :yes_no(false)])
  interview
}
