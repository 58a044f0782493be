import json
import random { Rng }
import ../retrace { Edit, EditRefusal, Form, Interview, Place, Stop, Value, at }

// Answers questions that aren't in a repeated section with texts.
pub fn say(edit interview: Interview, answers: [(Str, Str)]) {
  for (id, text) in answers { interview.answer(at(id), :text(text)) }
}

// Shows the route on one line. "a=1" stands, "a~1" needs confirming, "a?" is unanswered, and "a…"
// is waiting.
pub fn outline(interview: Interview) -> Text {
  stops = interview.stops().map(stop => match stop.status {
    :stands(value) => "{stop.place}={value}"
    :needs_confirming(offer) => "{stop.place}~{offer.value}"
    :unanswered => "{stop.place}?"
    :waiting => "{stop.place}…"
  })

  stops.join(" ")
}

pub fn submitted(interview: Interview) -> Text {
  interview.submit().map(fact => "{fact.place}={fact.value}").join(" ")
}

// Answers the next questions, in order.
pub fn reply(edit interview: Interview, values: [Value]) {
  for value in values {
    interview.answer(copy interview.next()?.place else panic("there's a next question"), value)
  }
}

pub fn numbers(values: [Int]) -> List<Value> { values.map(value => Value.number(value)) }

pub fn texts(values: [Str]) -> List<Value> { values.map(value => Value.text(value)) }

// Returns the values that are stored for a place, from every context.
pub fn values_at(interview: Interview, place: Place) -> List<Value> {
  interview.stored(place).map(answer => answer.value)
}

// Saves an interview as JSON, and carries on from that under a form.
pub fn resumed(take form: Form, interview: Interview) -> Interview {
  Interview.resume(form, json.decode(json.encode(interview.memory)))
}

// Picks any question that can be answered now.
pub fn random_open_stop(edit rng: Rng, interview: Interview) -> Stop {
  open = interview.stops().filter(stop => stop.status != :waiting)
  open[rng.below(open.size)]
}

// Usually picks the next question, so that the interview gets somewhere.
pub fn likely_stop(edit rng: Rng, interview: Interview, stray_one_in: Int = 3) -> Stop {
  if interview.next() is some(next) and rng.below(stray_one_in) > 0 { return next }
  random_open_stop(edit rng, interview)
}

// `==` ignores the order of the stored places, which `fates` and the saved JSON show.
pub fn expect_same(interview: Interview, other: Interview) {
  expect interview == other and json.encode(interview.memory) == json.encode(other.memory)
}

pub fn expect_refused(interview: Interview, change: Edit, reason: EditRefusal) {
  expect interview.preview_edit(change) fails EditRefusal(refusal) and refusal == reason
  var edited = copy interview
  expect edited.apply(change) fails EditRefusal(refusal) and refusal == reason
  expect_same(edited, interview)
}
