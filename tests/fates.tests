import ../retrace { Form, Interview, ask, at }
import ./helpers { say }

fn fates_of(interview: Interview) -> Text {
  interview.fates().map((place, fate) => "{place}:{fate.name}").join(" ")
}

test "an answer is dormant once its branch is ruled out, and on hold while that's undecided" {
  var interview = Interview(Form([
    ask("country", "", :text),
    ask("use", "", :text, depends_on: ["country"]),
    :when(:equals("use", :text("work")), [ask("firm", "", :text, depends_on: ["country"])]),
    ask("why", "", :text, depends_on: ["use"]),
  ]))

  expect fates_of(interview) == "country:unanswered use:unanswered why:unanswered"
  say(edit interview, [("country", "FR"), ("use", "work"), ("firm", "Acme"), ("why", "pay")])
  expect interview.is_route_known()

  say(edit interview, [("country", "DE")])
  expect fates_of(interview) == "country:stands use:needs_confirming why:on_hold firm:on_hold"
  expect not interview.is_route_known()

  say(edit interview, [("use", "home")])
  expect fates_of(interview) == "country:stands use:stands why:needs_confirming firm:dormant"
  expect interview.stored(at("firm")).map(answer => "{answer.value} {answer.context[0]}")
    == ["Acme country = FR"]
}

test "only the rounds after an unsettled one are on hold" {
  var interview = Interview(Form([
    ask("year", "", :text),
    :while_yes("more", [
      ask("paid", "", :yes_no),
      :when(:equals("paid", :yes_no(true)), [ask("wage", "", :text)]),
      ask("more", "", :yes_no, depends_on: ["year"]),
    ]),
  ]))

  say(edit interview, [("year", "2026")])
  interview.answer(at("paid", ["1"]), :yes_no(true))
  interview.answer(at("wage", ["1"]), :text("9"))
  interview.answer(at("paid", ["1"]), :yes_no(false))
  interview.answer(at("more", ["1"]), :yes_no(true))
  interview.answer(at("paid", ["2"]), :yes_no(false))
  say(edit interview, [("year", "2027")])
  expect fates_of(interview)
    == "year:stands paid[1]:stands more[1]:needs_confirming wage[1]:dormant paid[2]:on_hold"
}

test "a waiting question is on hold only if one of its stored answers still fits it" {
  var interview = Interview(Form([
    ask("brand", "", :text),
    ask("size", "", :one_of(["S", "M", "L"]), depends_on: ["brand"]),
  ]))

  say(edit interview, [("brand", "Acme"), ("size", "S"), ("brand", "Bolt"), ("size", "M")])

  // The brand has to be picked from a list now, so the size is waiting for it.
  (size, fate) = each(("S", "on_hold"), ("M", "on_hold"), ("L", "unanswered"))
  revised = Form([
    ask("brand", "", :one_of(["Crux"])),
    ask("size", "", :one_of([size]), depends_on: ["brand"]),
  ])

  resumed = Interview.resume(revised, interview.memory)
  expect fates_of(resumed) == "brand:unanswered size:{fate}"
  expect resumed.stored(at("size")).size == 2
}
