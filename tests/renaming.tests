import ../retrace { Form, Interview, Preview, ask, at }
import ./helpers { expect_refused, expect_same, outline, reply, say, submitted }

fn party() -> Interview {
  var interview = Interview(Form([
    ask("day", "", :text),
    ask("guests", "", :list, depends_on: ["day"]),
    :for_each("guests", [ask("diet", "", :text)]),
    ask("menu", "", :text, depends_on: ["guests", "diet"]),
    ask("host", "", :text),
  ]))

  reply(edit interview, [:text("Sat"), :items(["Jon"]), :text("vegan"), :text("soup")])
  say(edit interview, [("host", "Jon"), ("day", "Sun")])
  reply(edit interview, [:items(["Jon", "Kim"]), :text("any"), :text("pie")])
  interview
}

test "a renamed item keeps its round, in every stored value of its list and in contexts" {
  var interview = party()
  interview.apply(:rename(at("guests"), "Jon", "Lon"))
  expect submitted(interview)
    == "day=Sun guests=Lon, Kim diet[Lon]=vegan diet[Kim]=any menu=pie host=Jon"

  say(edit interview, [("day", "Sat")])
  expect submitted(interview) == "day=Sat guests=Lon diet[Lon]=vegan menu=soup host=Jon"
}

test "the preview of a renaming leaves out the list, and what merely moves" {
  expect party().preview_edit(:rename(at("guests"), "Jon", "Lon"))
    == Preview { next: none, is_route_known: true }
}

test "renaming an item and renaming it straight back leaves no trace" {
  name = each("Lon", "", "1")
  var interview = party()
  interview.apply(:rename(at("guests"), "Jon", name))
  interview.apply(:rename(at("guests"), name, "Jon"))
  expect_same(interview, party())
}

test "only an item that's in the standing list can be renamed" {
  guests = at("guests")
  var interview = party()
  expect_refused(interview, :rename(guests, "Al", "Lon"), :no_such_item(guests))
  say(edit interview, [("day", "Sat")])
  expect_refused(interview, :rename(guests, "Kim", "Lon"), :no_such_item(guests))
  say(edit interview, [("day", "Mon")])
  expect_refused(interview, :rename(guests, "Jon", "Lon"), :driver_does_not_stand(guests))
}

test "an item can't take a name that its list has, or that a dormant round has" {
  guests = at("guests")
  var interview = party()
  expect_refused(interview, :rename(guests, "Jon", each("Jon", "Kim")), :name_in_use(guests))
  interview.answer(guests, :items(["Jon"]))
  expect_refused(interview, :rename(guests, "Jon", "Kim"), :name_in_use(guests))
}

test "an item can't take a name that's only in another context's list, or only in a context" {
  guests = at("guests")
  var interview = Interview(Form([
    ask("day", "", :text),
    ask("guests", "", :list, depends_on: ["day"]),
    ask("room", "", :text, depends_on: ["guests"]),
    :for_each("guests", [ask("diet", "", :text)]),
  ]))

  reply(edit interview, [:text("Sat"), :items(["Kim"])])
  say(edit interview, [if each(true, false) { ("day", "Sun") } else { ("room", "hall") }])
  interview.answer(guests, :items(["Jon"]))
  expect_refused(interview, :rename(guests, "Jon", "Kim"), :name_in_use(guests))
}

test "only a free list that drives a section can have an item renamed" {
  var interview = Interview(Form([
    ask("days", "", :many_of(["a", "b"])),
    ask("tags", "", :list),
    ask("pets", "", :list),
    ask("people", "", :number(0, 2)),
    :for_each("days", []),
    :for_each("pets", []),
    :times("people", []),
  ]))

  reply(edit interview, [:items(["a"]), :items(["a"]), :items(["a"]), :number(1)])
  named = each(at("days"), at("tags"), at("pets", ["a"]), at("people"), at("other"))
  expect_refused(interview, :rename(named, "a", "b"), :no_such_section(named))
}

test "renaming in one round's list leaves the other rounds' lists, and other lists, alone" {
  var interview = Interview(Form([
    ask("pets", "", :list),
    :for_each("pets", [ask("toys", "", :list)]),
    :for_each("pets", [:for_each("toys", [ask("cost", "", :number(0, 9), depends_on: ["toys"])])]),
  ]))

  reply(edit interview, [:items(["Rex", "ball"]), :items(["ball"]), :items(["ball", "bone"])])
  reply(edit interview, [:number(1), :number(2), :number(3)])
  interview.apply(:rename(at("toys", ["Rex"]), "ball", "bone"))
  expect submitted(interview)
    == "pets=Rex, ball toys[Rex]=bone toys[ball]=ball, bone "
      + "cost[Rex][bone]=1 cost[ball][ball]=2 cost[ball][bone]=3"
}

test "conditions see the new name" {
  var interview = Interview(Form([
    ask("guests", "", :list),
    :for_each("guests", []),
    :either(:includes("guests", "Jon"), [ask("ride", "", :text)], [ask("cake", "", :text)]),
  ]))

  reply(edit interview, [:items(["Jon"]), :text("bus")])
  expect interview.preview_edit(:rename(at("guests"), "Jon", "Lon")) == Preview {
    to_answer: [at("cake")],
    dormant: [at("ride")],
    next: at("cake"),
    is_route_known: true,
  }

  interview.apply(:rename(at("guests"), "Jon", "Lon"))
  expect outline(interview) == "guests=Lon cake?"
}
