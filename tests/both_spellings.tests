// Corrections to a spelling that some answers were already given under.

import json
import ../retrace { Edit, Form, Interview, Preview, Step, Value, ask, at }
import ./helpers { expect_same, numbers, outline, reply, say, submitted, texts }

const mend_employer = Edit.correct(at("employer"), "Acme Ltd")

fn job_form(most_pay: Int = 999) -> Form {
  Form([
    ask("year", "", :text),
    ask("employer", "", :text),
    ask("pay", "", :number(0, most_pay), depends_on: ["year", "employer"]),
    ask("bonus", "", :number(0, 999), depends_on: ["pay"]),
  ])
}

// The form is finished under each spelling in turn, and the wrong one stands.
fn job(is_right_first: Bool = true, other_pay: Int = 200) -> Interview {
  var attempts: List<(Text, List<Int>)> = [("Acme Ldt", [100, 5]), ("Acme Ltd", [other_pay, 7])]
  if is_right_first { attempts.reverse() }
  var interview = Interview(job_form())
  for (employer, amounts) in attempts {
    say(edit interview, [("year", "2025"), ("employer", employer)])
    reply(edit interview, numbers(amounts))
  }

  say(edit interview, [("employer", "Acme Ldt")])
  interview
}

fn values_at(interview: Interview, id: Str) -> List<Value> {
  interview.stored(at(id)).map(answer => answer.value)
}

fn pay_form() -> Form {
  Form([
    ask("employer", "", :text),
    ask("pay", "", :number(0, 999), depends_on: ["employer"]),
    ask("bonus", "", :number(0, 999), depends_on: ["pay"]),
  ])
}

const mend_acne = Edit.correct(at("employer"), "Acme")

test "a correction is refused until the answers under both spellings are equal" {
  var interview = Interview(pay_form())
  reply(edit interview, texts(["Acme"]) + numbers([100, 5]))
  say(edit interview, [("employer", "Acne")])
  reply(edit interview, numbers([100, 7]))
  expect interview.apply(mend_acne) fails _

  interview.answer(at("bonus"), :number(5))
  interview.apply(mend_acne)
  expect submitted(interview) == "employer=Acme pay=100 bonus=5"
  expect values_at(interview, "pay") == numbers([100])
  expect values_at(interview, "bonus") == numbers([5])
}

test "a correction is refused if it would bury a dormant answer" {
  var interview = Interview(Form([
    ask("employer", "", :text),
    ask("pension", "", :yes_no),
    :when(:equals("pension", :yes_no(true)), [ask("scheme", "", :text, depends_on: ["employer"])]),
  ]))

  reply(edit interview, [:text("Acme"), :yes_no(true), :text("Gold")])
  say(edit interview, [("employer", "Acne"), ("scheme", "Silver")])
  interview.answer(at("pension"), :yes_no(false))
  expect interview.apply(mend_acne) fails _

  say(edit interview, [("employer", "Acme")])
  interview.answer(at("pension"), :yes_no(true))
  expect interview.value(at("scheme")) == :text("Gold")
}

test "what stood before a correction still stands, and the answer that it supersedes is kept" {
  var interview = job(each(true, false))
  expect interview.preview_edit(mend_employer) == Preview { next: none, is_route_known: true }
  interview.apply(mend_employer)
  interview = Interview.resume(job_form(), json.decode(json.encode(interview.memory)))
  expect submitted(interview) == "year=2025 employer=Acme Ltd pay=100 bonus=5"
  expect values_at(interview, "pay") == numbers([100, 200])
  expect not json.encode(interview.memory).contains("Acme Ldt")
}

test "two answers that a correction makes equal become one" {
  var interview = job(each(true, false), other_pay: 100)
  interview.apply(mend_employer)
  expect values_at(interview, "pay") == numbers([100])
  expect values_at(interview, "bonus") == numbers([5, 7])
}

test "a superseded answer isn't offered in place of the one that prevailed" {
  var interview = job(each(true, false))
  interview.apply(mend_employer)
  say(edit interview, [("year", "2026")])
  expect outline(interview) == "year=2026 employer=Acme Ltd pay~100 bonus…"
}

test "a superseded answer needs confirming, even if the one that prevailed no longer fits" {
  var interview = job(other_pay: 50)
  interview.apply(mend_employer)
  expect outline(Interview.resume(job_form(most_pay: 99), interview.memory))
    == "year=2025 employer=Acme Ltd pay~50 bonus…"
}

test "an answer that has superseded another can be changed and changed back" {
  var interview = job()
  interview.apply(mend_employer)
  before = interview
  interview.answer(at("pay"), :number(200))
  expect submitted(interview) == "year=2025 employer=Acme Ltd pay=200 bonus=7"

  // The two are equal for now, and a correction that changes nothing mustn't merge them.
  changed = interview
  interview.apply(mend_employer)
  expect_same(interview, changed)

  interview.answer(at("pay"), :number(100))
  expect_same(interview, before)
}

test "answers that were only given under the new spelling stand again" {
  var interview = job()
  say(edit interview, [("employer", "Acme")])
  expect interview.preview_edit(mend_employer)
    == Preview { restored: [at("pay"), at("bonus")], next: none, is_route_known: true }
  interview.apply(mend_employer)
  expect submitted(interview) == "year=2025 employer=Acme Ltd pay=200 bonus=7"
}

test "in other circumstances, the answer that would have stood there still does" {
  var interview = Interview(Form([
    ask("country", "", :one_of(["France", "US"])),
    ask("city", "", :text, depends_on: ["country"]),
    ask("street", "", :text, depends_on: ["city"]),
  ]))

  reply(edit interview, texts(["France", "Pariss", "Rue Cler"]))
  say(edit interview, [("city", "Paris"), ("street", "Rue Amelie")])
  (city, street) = each(("Pariss", "Rue Cler"), ("Paris", "Rue Amelie"), ("Lyon", "Rue Amelie"))
  say(edit interview, [("city", city), ("country", "US"), ("city", "Pariss")])
  interview.apply(:correct(at("city"), "Paris"))
  say(edit interview, [("country", "France"), ("city", "Paris")])
  expect submitted(interview) == "country=France city=Paris street={street}"
}

test "a text's circumstances leave out other rounds, and what a skipped question depends on" {
  body: List<Step> = [
    ask("abroad", "", :yes_no),
    :when(:equals("abroad", :yes_no(true)), [ask("visa", "", :text, depends_on: ["year"])]),
    ask("city", "", :text, depends_on: ["abroad", "visa"]),
  ]

  var interview = Interview(Form([
    ask("year", "", :text),
    ask("trips", "", :number(0, 2)),
    :times("trips", body),
    ask("fare", "", :text, depends_on: ["city"]),
  ]))

  reply(edit interview, [:text("2025"), :number(2), :yes_no(true), :text("B2"), :text("Reno")])
  reply(edit interview, [:yes_no(false), :text("Paris"), :text("low")])
  interview.answer(at("city", ["2"]), :text("Pariss"))
  say(edit interview, [("fare", "high")])
  interview.apply(:correct(at("city", ["2"]), "Paris"))
  expect interview.value(at("fare")) == :text("high")
}
