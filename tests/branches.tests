import ../retrace { Condition, Fact, Form, Interview, ask, at }
import ./helpers { outline, say, submitted }

fn account_form() -> Form {
  Form([
    ask("country", "", :text),
    ask("use", "", :one_of(["home", "work"]), depends_on: ["country"]),
    :either(:equals("use", :text("work")), [ask("firm", "", :text)], [ask("hobby", "", :text)]),
    ask("invoice", "", :text, depends_on: ["firm"]),
    ask("email", "", :text),
  ])
}

fn at_work() -> Interview {
  var interview = Interview(account_form())
  say(edit interview, [("country", "FR"), ("use", "work"), ("firm", "Acme"), ("invoice", "Al")])
  say(edit interview, [("email", "a@b")])
  interview
}

test "an abandoned branch isn't submitted, and comes back with its answers" {
  var interview = at_work()
  say(edit interview, [("use", "home")])
  expect outline(interview) == "country=FR use=home hobby? invoice~Al email=a@b"
  expect interview.answer(at("firm"), :text("Other")) fails :off_route(_)

  say(edit interview, [("hobby", "chess"), ("invoice", "Me")])
  expect submitted(interview) == "country=FR use=home hobby=chess invoice=Me email=a@b"

  say(edit interview, [("use", "work")])
  expect submitted(interview) == "country=FR use=work firm=Acme invoice=Al email=a@b"
}

test "an answer that needs confirming doesn't steer the route" {
  var interview = at_work()
  say(edit interview, [("country", "DE")])
  expect outline(interview) == "country=DE use~work invoice… email=a@b"
  interview.confirm(at("use"))
  expect outline(interview) == "country=DE use=work firm=Acme invoice=Al email=a@b"
}

// Returns none if the route can't tell yet. Here, n is 2, days has Fri and Mon, pets has Rex,
// "open" is unanswered and "skipped" is off the route.
fn decision(condition: Condition) -> Bool? {
  var interview = Interview(Form([
    ask("n", "", :number(0, 9)),
    ask("days", "", :many_of(["Mon", "Tue", "Fri"])),
    ask("pets", "", :list),
    ask("open", "", :text),
    :when(:at_least("n", 9), [ask("skipped", "", :text)]),
    :either(condition, [ask("yes", "", :text)], [ask("no", "", :text)]),
  ]))

  interview.answer(at("n"), :number(2))
  interview.answer(at("days"), :items(["Mon", "Fri"]))
  interview.answer(at("pets"), :items(["Rex"]))
  match interview.stops().last()?.place.question {
    some("yes") => true
    some("no") => false
    else => none
  }
}

fn adds_up_to(facts: [Fact], total: Int) -> Bool {
  facts.sum(fact => if fact.value is :number(number) { number } else { 0 }) == total
}

test decision {
  :at_least("n", 2)                           => true
  :at_least("n", 3)                           => false
  :includes("days", "Fri")                    => true
  :includes("days", "Tue")                    => false
  :includes("pets", "Re")                     => false
  :includes("pets", "rex")                    => false
  :includes("pets", "Rex")                    => true
  :equals("days", :items(["Mon", "Fri"]))     => true
  :equals("skipped", :text(""))               => false
  :equals("open", :text(""))                  => none
  :custom(["n", "skipped"], adds_up_to(_, 2)) => true
  :custom(["n"], adds_up_to(_, 3))            => false
  :custom(["n", "open"], adds_up_to(_, 2))    => none
  :all_of([])                                 => true
  :any_of([])                                 => false
  :any_of([:equals("open", :text("")), :at_least("n", 2)]) => true
  :any_of([:equals("open", :text("")), :at_least("n", 3)]) => none
  :all_of([:equals("open", :text("")), :at_least("n", 2)]) => none
  :all_of([:equals("open", :text("")), :at_least("n", 3)]) => false
  :none_of([:equals("skipped", :text("")), :at_least("n", 3)]) => true
}

fn reads_as(facts: [Fact], expected: Str) -> Bool {
  facts.map(fact => "{fact}").join("; ") == expected
}

test "a custom condition gets its answers in the order of its ids, and then of the route" {
  expected = "age[Tom] = 3; age[Rex] = 5; owner = Al; vet = Jo"
  var interview = Interview(Form([
    ask("owner", "", :text),
    ask("pets", "", :list),
    :for_each("pets", [ask("age", "", :number(0, 30))]),
    ask("vet", "", :text),
    :when(:custom(["age", "owner", "vet"], reads_as(_, expected)), [ask("in_order", "", :text)]),
  ]))

  say(edit interview, [("vet", "Jo"), ("owner", "Al")])
  interview.answer(at("pets"), :items(["Tom", "Rex"]))
  interview.answer(at("age", ["Rex"]), :number(5))
  interview.answer(at("age", ["Tom"]), :number(3))
  expect interview.next()?.place == at("in_order")
}
