import ../retrace { Form, Incomplete, Interview, ask, at }
import ./helpers { outline, say, submitted }

fn address_form() -> Form {
  Form([
    ask("state", "", :one_of(["Ohio", "Utah", "Iowa"])),
    ask("city", "", :text, depends_on: ["state"]),
    ask("street", "", :text, depends_on: ["city"]),
    ask("name", "", :text),
  ])
}

fn finished() -> Interview {
  var interview = Interview(address_form())
  say(edit interview, [("state", "Ohio"), ("city", "Salem"), ("street", "Elm"), ("name", "Ann")])
  interview
}

test "questions come in order, and nothing is submitted until all are answered" {
  var interview = Interview(address_form())
  for (id, text) in [("state", "Ohio"), ("city", "Salem"), ("street", "Elm"), ("name", "Ann")] {
    expect interview.next()?.place == at(id)
    expect interview.submit() fails Incomplete(e) and e.next == at(id)
    interview.answer(at(id), :text(text))
  }

  expect interview.next() is none
  expect submitted(interview) == "state=Ohio city=Salem street=Elm name=Ann"
}

test "a stop has its question as the form gave it" {
  text = " In which of these states did you live for most of last year?\n"
  interview = Interview(Form([ask("state", text, :one_of(["Utah", "Ohio"]))]))
  question = try interview.next()?.question
  expect question.text == text and question.kind == :one_of(["Utah", "Ohio"])
}

test "a form with no questions is complete" { expect Interview(Form([])).submit() == [] }

test "an answer from another context doesn't count until it's confirmed" {
  var interview = finished()
  say(edit interview, [("state", "Utah")])
  expect outline(interview) == "state=Utah city~Salem street… name=Ann"
  expect interview.value(at("city")) is none and interview.value(at("name")) == :text("Ann")
  expect interview.submit() fails Incomplete { .. }

  // This is another Salem, so its Elm Street is in doubt too.
  interview.confirm(at("city"))
  expect outline(interview) == "state=Utah city=Salem street~Elm name=Ann"
  interview.confirm(at("street"))
  expect submitted(interview) == "state=Utah city=Salem street=Elm name=Ann"
}

test "changing an answer and changing it back restores everything" {
  var interview = finished()
  say(edit interview, [("state", "Utah"), ("state", "Ohio")])
  expect interview == finished()
}

test "each context gets its own answers back" {
  var interview = finished()
  say(edit interview, [("state", "Utah"), ("city", "Provo"), ("street", "Oak"), ("state", "Ohio")])
  expect outline(interview) == "state=Ohio city=Salem street=Elm name=Ann"
  say(edit interview, [("state", "Utah")])
  expect outline(interview) == "state=Utah city=Provo street=Oak name=Ann"
}

test "ticking the same boxes in another order isn't a change" {
  var interview = Interview(Form([
    ask("days", "", :many_of(["Mon", "Fri"])),
    ask("hours", "", :text, depends_on: ["days"]),
  ]))

  interview.answer(at("days"), :items(["Mon", "Fri"]))
  say(edit interview, [("hours", "9")])
  interview.answer(at("days"), :items(["Fri", "Mon"]))
  expect interview.next() is none
}

test "a refusal says why, and changes nothing" {
  var interview = finished()
  say(edit interview, [("state", "Utah")])
  before = interview
  expect interview.answer(at("zip"), :text("1")) fails :off_route(_)
  expect interview.answer(at("name", ["1"]), :text("Bo")) fails :off_route(_)
  expect interview.answer(at("street"), :text("Oak")) fails :waiting(_)
  expect interview.answer(at("state"), :text("Peru")) fails :does_not_fit(_)
  expect interview.confirm(at("zip")) fails :off_route(_)
  expect interview.confirm(at("street")) fails :waiting(_)
  expect interview.confirm(at("name")) fails :nothing_to_confirm(_)
  expect interview == before
}

test "a question's kind accepts the boxes in the order that they're shown, as answer does" {
  var interview = Interview(Form([ask("days", "", :many_of(["Mon", "Fri"]))]))
  expect (try interview.next()).question.kind.accepts(:items(["Mon", "Fri"]))
  expect interview.answer(at("days"), :items(["Mon", "Fri"])) succeeds
}
