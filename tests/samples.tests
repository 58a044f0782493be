// Forms and finished interviews that the tests in several files start from.

import ../retrace { Condition, Form, Interview, Step, Value, ask, at }
import ./helpers { reply, texts }

pub fn pay_steps(bonus_depends_on: List<Text> = ["pay"]) -> List<Step> {
  [
    ask("employer", "", :text),
    ask("pay", "", :number(0, 999), depends_on: ["employer"]),
    ask("bonus", "", :number(0, 999), bonus_depends_on),
  ]
}

pub fn pension_form() -> Form {
  Form([
    ask("employer", "", :text),
    ask("pension", "", :yes_no),
    :when(:equals("pension", :yes_no(true)), [ask("scheme", "", :text, depends_on: ["employer"])]),
  ])
}

pub fn roles_form() -> Form {
  Form([
    ask("employer", "", :text),
    ask("roles", "", :number(0, 9)),
    :times("roles", [ask("role", "", :text, depends_on: ["employer"])]),
  ])
}

pub fn address_form() -> Form {
  Form([
    ask("country", "", :one_of(["France", "US"])),
    ask("city", "", :text, depends_on: ["country"]),
    ask("street", "", :text, depends_on: ["city"]),
  ])
}

// The form is finished for 2025, and each yes/no needs confirming in another year.
pub fn yearly(names: [Text]) -> Interview {
  var interview = Interview(Form([
    ask("year", "", :number(2025, 2027)),
    :while_yes("more", [ask("name", "", :text), ask("more", "", :yes_no, depends_on: ["year"])]),
  ]))

  interview.answer(at("year"), :number(2025))
  for index, name in names {
    reply(edit interview, [:text(name), :yes_no(index + 1 < names.size)])
  }

  interview
}

// The yes/no comes before the name, so Ann and Bob are followed by a round that only says no.
pub fn asked_before_each() -> Interview {
  var interview = Interview(Form([
    :while_yes("add", [
      ask("add", "", :yes_no),
      :when(:equals("add", :yes_no(true)), [ask("name", "", :text)]),
    ]),
  ]))

  reply(edit interview, [:yes_no(true), :text("Ann"), :yes_no(true), :text("Bob"), :yes_no(false)])
  interview
}

pub fn household_form(more_depends_on: List<Text> = []) -> Form {
  Form([
    :while_yes("more", [
      ask("name", "", :text),
      ask("born", "", :number(1900, 2100), depends_on: ["name"]),
      ask("more", "", :yes_no, more_depends_on),
    ]),
    ask("rent", "", :text, depends_on: ["name"]),
    ask("phone", "", :text),
  ])
}

pub fn person(name: Str, born: Int, is_more: Bool) -> List<Value> {
  [:text(name), :number(born), :yes_no(is_more)]
}

pub fn household(more_depends_on: List<Text> = []) -> Interview {
  var interview = Interview(household_form(more_depends_on))
  reply(edit interview, person("Ann", 1970, true) + person("Bob", 1980, true))
  reply(edit interview, person("Cy", 1990, true) + person("Di", 2000, false))
  reply(edit interview, texts(["900", "555"]))
  interview
}

// What's inside a branch that's only taken on Sundays.
pub type OnSundays = whole_section | each_round | yes_no_only

pub fn sunday_guests(on_sundays: OnSundays) -> Interview {
  (name, again) = (ask("name", "", :text), ask("more", "", :yes_no))
  sunday = Condition.equals("day", :text("Sun"))
  var interview = Interview(Form([
    ask("year", "", :text),
    ask("day", "", :text, depends_on: ["year"]),
    match on_sundays {
      :whole_section => :when(sunday, [:while_yes("more", [name, again])])
      :each_round => :while_yes("more", [:when(sunday, [name, again])])
      :yes_no_only => :while_yes("more", [name, :when(sunday, [again])])
    },
  ]))

  reply(edit interview, texts(["2026", "Sun"]))
  reply(edit interview, [:text("Ann"), :yes_no(true), :text("Bob"), :yes_no(false)])
  interview
}
