import ../retrace { Form, Interview, Preview, ask, at }
import ./helpers { say }

fn finished() -> Interview {
  var interview = Interview(Form([
    ask("country", "", :text),
    :either(:equals("country", :text("US")), [ask("state", "", :text)], [ask("vat", "", :text)]),
    ask("plan", "", :one_of(["solo", "team"]), depends_on: ["country"]),
    :when(:equals("plan", :text("team")), [ask("seats", "", :text)]),
    ask("email", "", :text),
  ]))

  say(edit interview, [("country", "US"), ("state", "Ohio"), ("plan", "team"), ("seats", "5")])
  say(edit interview, [("email", "a@b")])
  interview
}

test "a preview lists what a change would cost" {
  expect finished().preview(at("country"), :text("FR")) == Preview {
    to_answer: [at("vat")],
    to_confirm: [at("plan")],
    on_hold: [at("seats")],
    dormant: [at("state")],
    next: at("vat"),
    is_route_known: false,
  }
}

test "a change that nothing depends on is free, as is giving the same answer" {
  (id, text) = each(("email", "c@d"), ("country", "US"))
  expect finished().preview(at(id), :text(text)) == Preview { next: none, is_route_known: true }
}

test "a preview lists what would come back, even in place of an answer that stands" {
  var interview = finished()
  say(edit interview, [("country", "FR"), ("vat", "FR1"), ("plan", "solo")])
  expect interview.preview(at("country"), :text("US")) == Preview {
    dormant: [at("vat")],
    restored: [at("state"), at("plan"), at("seats")],
    next: none,
    is_route_known: true,
  }
}

test "a preview is refused if the change would be" {
  expect finished().preview(at("vat"), :text("FR1")) fails :off_route(_)
  expect finished().preview(at("plan"), :text("all")) fails :does_not_fit(_)
}

test "a preview lists an old answer that would come back on the route and have to wait" {
  var interview = Interview(Form([
    ask("country", "", :text),
    ask("plan", "", :one_of(["solo", "team"]), depends_on: ["country"]),
    :when(:equals("plan", :text("team")), [
      ask("city", "", :text, depends_on: ["country"]),
      ask("street", "", :text, depends_on: ["city"]),
    ]),
  ]))

  say(edit interview, [("country", "US"), ("plan", "team"), ("city", "Salem"), ("street", "Elm")])
  say(edit interview, [("country", "FR")])

  // The branch is either ruled out or still undecided.
  if each(true, false) { say(edit interview, [("plan", "solo")]) }
  expect interview.preview(at("plan"), :text("team")) == Preview {
    to_confirm: [at("city")],
    on_hold: [at("street")],
    next: at("city"),
    is_route_known: true,
  }
}

test "the route isn't known while a branch is undecided, even one that has no steps" {
  var interview =
    Interview(Form([ask("pets", "", :yes_no), :when(:equals("pets", :yes_no(true)), [])]))

  expect not interview.is_route_known()
  expect interview.preview(at("pets"), :yes_no(true))
    == Preview { next: none, is_route_known: true }
  interview.answer(at("pets"), :yes_no(true))
  expect interview.is_route_known()
}
