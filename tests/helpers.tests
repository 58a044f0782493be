import ../retrace { Interview, Place, at }

// Answers questions that aren't in a repeated section with texts.
pub fn say(edit interview: Interview, answers: [(Str, Str)]) {
  for (id, text) in answers { interview.answer(at(id), :text(text)) }
}

// Shows the route on one line. "a=1" stands, "a~1" needs confirming, "a?" is unanswered, and "a…"
// is waiting.
pub fn outline(interview: Interview) -> Text {
  stops = interview.stops().map(stop => match stop.status {
    :stands(value) => "{stop.place}={value}"
    :needs_confirming(offer) => "{stop.place}~{offer.value}"
    :unanswered => "{stop.place}?"
    :waiting => "{stop.place}…"
  })

  stops.join(" ")
}

pub fn submitted(interview: Interview) -> Text {
  interview.submit().map(fact => "{fact.place}={fact.value}").join(" ")
}
