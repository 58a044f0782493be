import json
import ../retrace { Edit, EditRefusal, Interview, Place, Value, at }

// Answers questions that aren't in a repeated section with texts.
pub fn say(edit interview: Interview, answers: [(Str, Str)]) {
  for (id, text) in answers { interview.answer(at(id), :text(text)) }
}

// Shows the route on one line. "a=1" stands, "a~1" needs confirming, "a?" is unanswered, and "a…"
// is waiting.
pub fn outline(interview: Interview) -> Text {
  stops = interview.stops().map(stop => match stop.status {
    :stands(value) => "{stop.place}={value}"
    :needs_confirming(offer) => "{stop.place}~{offer.value}"
    :unanswered => "{stop.place}?"
    :waiting => "{stop.place}…"
  })

  stops.join(" ")
}

pub fn submitted(interview: Interview) -> Text {
  interview.submit().map(fact => "{fact.place}={fact.value}").join(" ")
}

// Answers the next questions, in order.
pub fn reply(edit interview: Interview, values: [Value]) {
  for value in values {
    interview.answer(copy interview.next()?.place else panic("there's a next question"), value)
  }
}

pub fn numbers(values: [Int]) -> List<Value> { values.map(value => Value.number(value)) }

pub fn texts(values: [Str]) -> List<Value> { values.map(value => Value.text(value)) }

// `==` ignores the order of the stored places, which `fates` and the saved JSON show.
pub fn expect_same(interview: Interview, other: Interview) {
  expect interview == other and json.encode(interview.memory) == json.encode(other.memory)
}

pub fn expect_refused(interview: Interview, change: Edit, reason: EditRefusal) {
  expect interview.preview_edit(change) fails EditRefusal(refusal) and refusal == reason
  var edited = copy interview
  expect edited.apply(change) fails EditRefusal(refusal) and refusal == reason
  expect_same(edited, interview)
}
