import json
import ../retrace { Answer, Edit, Fact, Form, Interview, Preview, Value, ask, at }
import ./helpers { expect_refused, expect_same, outline, reply, resumed, say, submitted, texts }
import ./samples { address_form, pay_steps, pension_form, roles_form }

const mend_employer = Edit.correct(at("employer"), "Acme Ltd")
const no_news = Preview { next: none, is_route_known: true }

fn fact(id: Str, value: Value) -> Fact { Fact { place: at(id), value } }

fn job_form() -> Form { Form(pay_steps() + [ask("insurer", "", :text)]) }

fn job() -> Interview {
  var interview = Interview(job_form())
  reply(edit interview, [:text("Acme Ldt"), :number(100), :number(5), :text("Acme Ldt")])
  interview
}

// The address was given for France, and the country has just been changed.
fn emigrant() -> Interview {
  var interview = Interview(address_form())
  reply(edit interview, texts(["France", "Pariss", "Rue Cler"]))
  say(edit interview, [("country", "US")])
  interview
}

test "a correction leaves later answers standing, and another question's text alone" {
  var interview = job()
  expect interview.preview_edit(mend_employer) == no_news
  interview.apply(mend_employer)
  if each(false, true) { interview = resumed(job_form(), interview) }

  expect submitted(interview) == "employer=Acme Ltd pay=100 bonus=5 insurer=Acme Ldt"
  context: List<Fact> = [fact("employer", :text("Acme Ltd")), fact("pay", :number(100))]
  expect interview.stored(at("bonus")) == [Answer { value: :number(5), context }]
  expect json.encode(interview.memory).count("Acme Ldt") == 1
}

test "answering with another spelling is still a change of circumstances" {
  var interview = job()
  say(edit interview, [("employer", "Acme Ltd")])
  expect outline(interview) == "employer=Acme Ltd pay~100 bonus… insurer=Acme Ldt"
}

test "a correction reaches the contexts of dormant answers" {
  var interview = Interview(pension_form())
  reply(edit interview, [:text("Acme Ldt"), :yes_no(true), :text("Gold")])
  interview.answer(at("pension"), :yes_no(false))
  interview.apply(mend_employer)
  interview.answer(at("pension"), :yes_no(true))
  expect interview.value(at("scheme")) == :text("Gold")
}

test "a correction reaches the place's answers from other contexts" {
  var interview = emigrant()
  interview.confirm(at("city"))
  say(edit interview, [("street", "Main St")])
  interview.apply(:correct(at("city"), "Paris"))
  expect submitted(interview) == "country=US city=Paris street=Main St"
  say(edit interview, [("country", "France")])
  expect submitted(interview) == "country=France city=Paris street=Rue Cler"
}

test "a correction leaves the place's other texts alone, however alike they are" {
  var interview = emigrant()
  reply(edit interview, texts([each("pariss", "Pariss ", "Pari", ""), "Main St"]))
  interview.apply(:correct(at("city"), "Paris"))
  say(edit interview, [("country", "France")])
  expect submitted(interview) == "country=France city=Pariss street=Rue Cler"
}

fn flat() -> Interview {
  var interview = Interview(Form([
    :while_yes("more", [
      ask("name", "", :text),
      ask("born", "", :number(1900, 2100), depends_on: ["name"]),
      ask("more", "", :yes_no),
    ]),
    ask("rent", "", :number(0, 999), depends_on: ["name"]),
  ]))

  reply(edit interview, [:text("Jon"), :number(1950), :yes_no(true)])
  reply(edit interview, [:text("Bob"), :number(1980), :yes_no(true)])
  reply(edit interview, [:text("Jon"), :number(1990), :yes_no(false), :number(900)])
  interview
}

test "a correction keeps to its own round, and reaches the contexts from before a removal" {
  var interview = flat()
  interview.apply(:remove(at("more"), 2))
  interview.answer(at("rent"), :number(600))
  interview.apply(:correct(at("name", ["2"]), "John"))
  first = "name[1]=Jon born[1]=1950 more[1]=yes"
  expect submitted(interview) == "{first} name[2]=John born[2]=1990 more[2]=no rent=600"

  interview.apply(:put_back(at("more")))
  expect submitted(interview)
    == "{first} name[2]=Bob born[2]=1980 more[2]=yes name[3]=John born[3]=1990 more[3]=no rent=900"
}

test "a correction reaches the contexts of a removed round's answers" {
  var interview = Interview(roles_form())
  reply(edit interview, [:text("Acme Ldt"), :number(1), :text("cook")])
  interview.apply(:remove(at("roles"), 1))
  expect interview.preview_edit(mend_employer) == no_news
  interview.apply(mend_employer)
  interview.apply(:put_back(at("roles")))
  expect submitted(interview) == "employer=Acme Ltd roles=1 role[1]=cook"
}

test "a correction reaches the contexts of places that a revised form doesn't have" {
  var interview = Interview.resume(Form([ask("employer", "", :text)]), job().memory)
  interview.apply(mend_employer)
  expect submitted(Interview.resume(job_form(), interview.memory))
    == "employer=Acme Ltd pay=100 bonus=5 insurer=Acme Ldt"
}

test "conditions see the corrected text, and the route follows them" {
  var interview = Interview(Form([
    ask("city", "", :text),
    :either(
      :equals("city", :text("Paris")),
      [ask("district", "", :text)],
      [ask("region", "", :text)],
    ),
    ask("street", "", :text, depends_on: ["city"]),
  ]))

  reply(edit interview, texts(["Pariss", "North", "Rue Cler"]))
  expect interview.preview_edit(:correct(at("city"), "Paris")) == Preview {
    to_answer: [at("district")],
    dormant: [at("region")],
    next: at("district"),
    is_route_known: true,
  }

  interview.apply(:correct(at("city"), "Paris"))
  expect outline(interview) == "city=Paris district? street=Rue Cler"
  expect interview.fates().get(at("region")) == :dormant
}

test "an answer that needed confirming still does, and its offer's context is respelled" {
  var interview = Interview(Form([
    ask("year", "", :number(2000, 2100)),
    ask("employer", "", :text),
    ask("pay", "", :number(0, 999), depends_on: ["year", "employer"]),
  ]))

  reply(edit interview, [:number(2025), :text("Acme Ldt"), :number(100)])
  interview.answer(at("year"), :number(2026))
  expect interview.preview_edit(mend_employer) == Preview { next: at("pay"), is_route_known: true }
  interview.apply(mend_employer)
  context: List<Fact> = [fact("employer", :text("Acme Ltd")), fact("year", :number(2025))]
  expect interview.stop(at("pay"))?.status
    == :needs_confirming(Answer { value: :number(100), context })

  interview.answer(at("year"), :number(2025))
  expect interview.value(at("pay")) == :number(100)
}

test "only a free text that stands can be corrected" {
  interview = emigrant()
  for place in [at("country"), at("town")] {
    expect_refused(interview, :correct(place, "Lyon"), :not_free_text(place))
  }

  for place in [at("city"), at("street"), at("city", ["1"])] {
    expect_refused(interview, :correct(place, "Lyon"), :no_standing_answer(place))
  }

  expect_refused(Interview(job_form()), mend_employer, :no_standing_answer(at("employer")))
}

test "a removed round's text can't be corrected" {
  var interview = flat()
  interview.apply(:remove(at("more"), 2))
  bob = at("name", ["removed #1"])
  expect_refused(interview, :correct(bob, "Rob"), :no_standing_answer(bob))
}

test "correcting an answer to the text that it has changes nothing" {
  var interview = job()
  expect interview.preview_edit(:correct(at("employer"), "Acme Ldt")) == no_news
  interview.apply(:correct(at("employer"), "Acme Ldt"))
  expect_same(interview, job())
}
