// Corrections to a spelling that some answers were already given under.

import json
import ../retrace { Edit, Form, Interview, Preview, Step, Value, ask, at }
import ./helpers {
  expect_refused, expect_same, numbers, outline, reply, say, submitted, texts, values_at,
}
import ./samples { address_form, pay_steps, pension_form, roles_form }

const mend_employer = Edit.correct(at("employer"), "Acme Ltd")

fn job_form(most_pay: Int = 999) -> Form {
  Form([
    ask("year", "", :text),
    ask("employer", "", :text),
    ask("pay", "", :number(0, most_pay), depends_on: ["year", "employer"]),
    ask("bonus", "", :number(0, 999), depends_on: ["pay"]),
  ])
}

// The form is finished under each spelling in turn, and the wrong one stands.
fn job(is_right_first: Bool = true, other_pay: Int = 200) -> Interview {
  var attempts: List<(Text, List<Int>)> = [("Acme Ldt", [100, 5]), ("Acme Ltd", [other_pay, 7])]
  if is_right_first { attempts.reverse() }
  var interview = Interview(job_form())
  for (employer, amounts) in attempts {
    say(edit interview, [("year", "2025"), ("employer", employer)])
    reply(edit interview, numbers(amounts))
  }

  say(edit interview, [("employer", "Acme Ldt")])
  interview
}

// An earlier release would correct that job's spelling, and save this. The pay 100 supersedes the
// other.
fn superseded_job(other_pay: Int = 200) -> Interview {
  saved = json.encode(job(is_right_first: false, other_pay).memory).replace("Ldt", "Ltd")
  Interview.resume(job_form(), json.decode(saved))
}

const mend_acne = Edit.correct(at("employer"), "Acme")

test "a correction is refused until the answers under both spellings are equal" {
  var interview = Interview(Form(pay_steps()))
  reply(edit interview, texts(["Acme"]) + numbers([100, 5]))
  say(edit interview, [("employer", "Acne")])
  reply(edit interview, numbers([100, 7]))
  expect_refused(interview, mend_acne, :answers_clash(at("bonus")))

  interview.answer(at("bonus"), :number(5))
  interview.apply(mend_acne)
  expect submitted(interview) == "employer=Acme pay=100 bonus=5"
  expect values_at(interview, at("pay")) == numbers([100])
  expect values_at(interview, at("bonus")) == numbers([5])
}

test "a correction is refused if it would bury a dormant answer" {
  var interview = Interview(pension_form())
  reply(edit interview, [:text("Acme"), :yes_no(true), :text("Gold")])
  say(edit interview, [("employer", "Acne"), ("scheme", "Silver")])
  interview.answer(at("pension"), :yes_no(false))
  expect_refused(interview, mend_acne, :answers_clash(at("scheme")))

  say(edit interview, [("employer", "Acme")])
  interview.answer(at("pension"), :yes_no(true))
  expect interview.value(at("scheme")) == :text("Gold")
}

test "a correction is refused if it would bury an answer of a removed round" {
  var interview = Interview(roles_form())
  reply(edit interview, [:text("Acme"), :number(1), :text("cook")])
  say(edit interview, [("employer", "Acne")])
  reply(edit interview, texts(["chef"]))
  interview.apply(:remove(at("roles"), 1))
  expect_refused(interview, mend_acne, :answers_clash(at("role", ["removed #1"])))
}

test "a correction is refused whichever spelling was answered first" {
  expect_refused(job(each(true, false)), mend_employer, :answers_clash(at("pay")))
}

test "a save with a superseded answer loads, and can be corrected again" {
  saved = """
    \{"answers":[
      [\{"question":"employer","rounds":[]},[\{"value":\{"text":"Acme"},"context":[]}]],
      [\{"question":"pay","rounds":[]},[
        \{"value":\{"number":200},
          "context":[\{"place":\{"question":"employer","rounds":[]},"value":\{"text":"Acme"}}]},
        \{"value":\{"number":100},
          "context":[\{"place":\{"question":"employer","rounds":[]},"value":\{"text":"Acme"}}]}]]],
      "removed":[]}
    """

  var interview = Interview.resume(Form(pay_steps()[..2]), json.decode(saved))
  expect submitted(interview) == "employer=Acme pay=200"
  expect values_at(interview, at("pay")) == numbers([200, 100])

  expect interview.preview_edit(mend_employer) == Preview { next: none, is_route_known: true }
  interview.apply(mend_employer)
  expect submitted(interview) == "employer=Acme Ltd pay=200"
  expect values_at(interview, at("pay")) == numbers([200, 100])
}

test "a superseded answer doesn't clash with one under the other spelling" {
  var interview = superseded_job()
  say(edit interview, [("employer", "Acme")])
  reply(edit interview, numbers([100, 5]))
  (typed, corrected) = each(("Acme", "Acme Ltd"), ("Acme Ltd", "Acme"))
  say(edit interview, [("employer", typed)])
  interview.apply(:correct(at("employer"), corrected))
  expect submitted(interview) == "year=2025 employer={corrected} pay=100 bonus=5"
  expect values_at(interview, at("pay")) == numbers([100, 200])
}

test "a superseded answer isn't offered in place of the one that prevailed" {
  var interview = superseded_job()
  say(edit interview, [("year", "2026")])
  expect outline(interview) == "year=2026 employer=Acme Ltd pay~100 bonus…"
}

test "a superseded answer needs confirming, even if the one that prevailed no longer fits" {
  interview = superseded_job(other_pay: 50)
  expect outline(Interview.resume(job_form(most_pay: 99), interview.memory))
    == "year=2025 employer=Acme Ltd pay~50 bonus…"
}

test "an answer that has superseded another can be changed and changed back" {
  var interview = superseded_job()
  before = interview
  interview.answer(at("pay"), :number(200))
  expect submitted(interview) == "year=2025 employer=Acme Ltd pay=200 bonus=7"

  // The two are equal for now, and a correction that changes nothing mustn't merge them.
  changed = interview
  interview.apply(mend_employer)
  expect_same(interview, changed)

  interview.answer(at("pay"), :number(100))
  expect_same(interview, before)
}

test "answers that were only given under the new spelling stand again" {
  var interview = job()
  say(edit interview, [("employer", "Acme")])
  expect interview.preview_edit(mend_employer)
    == Preview { restored: [at("pay"), at("bonus")], next: none, is_route_known: true }
  interview.apply(mend_employer)
  expect submitted(interview) == "year=2025 employer=Acme Ltd pay=200 bonus=7"
}

// Of two equally near answers, the later is offered. So it matters which of two equal ones is kept.
test "of two equal answers, the one that would have stood in those circumstances keeps its turn" {
  var interview = Interview(address_form())
  reply(edit interview, texts(["France", "Pariss", "Rue Cler"]))
  say(edit interview, [("city", "Lyon"), ("street", "Rue Amelie")])
  say(edit interview, [("city", "Paris"), ("street", "Rue Cler")])
  (city, offer) = each(("Pariss", "Rue Amelie"), ("Paris", "Rue Cler"), ("Lyon", "Rue Cler"))
  say(edit interview, [("city", city), ("country", "US"), ("city", "Pariss")])
  interview.apply(:correct(at("city"), "Paris"))
  say(edit interview, [("country", "France"), ("city", "Nice")])
  expect outline(interview) == "country=France city=Nice street~{offer}"
}

test "a text's circumstances leave out other rounds, and what a skipped question depends on" {
  body: List<Step> = [
    ask("abroad", "", :yes_no),
    :when(:equals("abroad", :yes_no(true)), [ask("visa", "", :text, depends_on: ["year"])]),
    ask("city", "", :text, depends_on: ["abroad", "visa"]),
  ]

  var interview = Interview(Form([
    ask("year", "", :text),
    ask("trips", "", :number(0, 2)),
    :times("trips", body),
    ask("fare", "", :text, depends_on: ["city"]),
  ]))

  reply(edit interview, [:text("2025"), :number(2), :yes_no(true), :text("B2"), :text("Reno")])
  reply(edit interview, [:yes_no(false), :text("Paris"), :text("low")])
  for (city, fare) in [("Nice", "high"), ("Pariss", "low")] {
    interview.answer(at("city", ["2"]), :text(city))
    say(edit interview, [("fare", fare)])
  }

  interview.apply(:correct(at("city", ["2"]), "Paris"))
  expect values_at(interview, at("fare")) == texts(["high", "low"])
}
