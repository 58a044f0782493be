import ../retrace { Form, Interview, Step, ask, at }
import ./helpers { outline, say, submitted }

fn with_two_pets() -> Interview {
  var interview = Interview(Form([
    ask("pets", "", :list),
    :for_each("pets", [
      ask("kind", "", :text),
      :when(:equals("kind", :text("dog")), [ask("breed", "", :text)]),
      ask("food", "", :text, depends_on: ["breed"]),
    ]),
    ask("vet", "", :text, depends_on: ["kind"]),
  ]))

  interview.answer(at("pets"), :items(["Rex", "Tom"]))
  interview.answer(at("kind", ["Rex"]), :text("dog"))
  interview.answer(at("breed", ["Rex"]), :text("pug"))
  interview.answer(at("food", ["Rex"]), :text("beef"))
  interview.answer(at("kind", ["Tom"]), :text("cat"))
  interview.answer(at("food", ["Tom"]), :text("cod"))
  say(edit interview, [("vet", "Jo")])
  interview
}

test "removing an item leaves the other rounds with their own answers" {
  var interview = with_two_pets()
  interview.answer(at("pets"), :items(["Tom"]))
  expect outline(interview) == "pets=Tom kind[Tom]=cat food[Tom]=cod vet~Jo"
  interview.answer(at("pets"), :items(["Rex", "Tom"]))
  expect interview == with_two_pets()
}

test "reordering the items costs nothing" {
  var interview = with_two_pets()
  interview.answer(at("pets"), :items(["Tom", "Rex"]))
  expect submitted(interview)
    == "pets=Tom, Rex kind[Tom]=cat food[Tom]=cod kind[Rex]=dog breed[Rex]=pug food[Rex]=beef vet=Jo"
}

test "a question depends on its own round, and one after the section on every round" {
  var interview = with_two_pets()
  interview.answer(at("breed", ["Rex"]), :text("lab"))
  interview.answer(at("kind", ["Tom"]), :text("seal"))
  expect outline(interview)
    == "pets=Rex, Tom kind[Rex]=dog breed[Rex]=lab food[Rex]~beef kind[Tom]=seal food[Tom]=cod vet~Jo"
}

test "chosen options are gone through once each, in the question's order" {
  var interview = Interview(Form([
    ask("days", "", :many_of(["Mon", "Tue", "Fri"])),
    :for_each("days", [ask("hours", "", :text)]),
  ]))

  interview.answer(at("days"), :items(["Fri", "Mon"]))
  expect outline(interview) == "days=Fri, Mon hours[Mon]? hours[Fri]?"
}

test "counted sections nest, and a lower count only shelves the later rounds" {
  var interview = Interview(Form([
    ask("floors", "", :number(0, 9)),
    :times("floors", [ask("rooms", "", :number(0, 9)), :times("rooms", [ask("use", "", :text)])]),
  ]))

  interview.answer(at("floors"), :number(2))
  interview.answer(at("rooms", ["2"]), :number(2))
  interview.answer(at("use", ["2", "2"]), :text("bed"))
  interview.answer(at("floors"), :number(0))
  expect submitted(interview) == "floors=0"
  interview.answer(at("floors"), :number(2))
  expect outline(interview) == "floors=2 rooms[1]? rooms[2]=2 use[2][1]? use[2][2]=bed"
}

test "a section goes round while its question is answered with yes" {
  var interview = Interview(Form([
    :while_yes("more", [ask("job", "", :text), ask("more", "", :yes_no)]),
    ask("best", "", :text, depends_on: ["job"]),
  ]))

  interview.answer(at("job", ["1"]), :text("cook"))
  expect outline(interview) == "job[1]=cook more[1]? best…"
  interview.answer(at("more", ["1"]), :yes_no(true))
  interview.answer(at("job", ["2"]), :text("vet"))
  interview.answer(at("more", ["2"]), :yes_no(false))
  say(edit interview, [("best", "vet")])
  expect submitted(interview) == "job[1]=cook more[1]=yes job[2]=vet more[2]=no best=vet"

  interview.answer(at("more", ["1"]), :yes_no(false))
  expect outline(interview) == "job[1]=cook more[1]=no best~vet"
}

test "numbered rounds go on past 9, in numerical order" {
  round = ask("more", "", :yes_no)
  section = each(Step.times("n", [round]), :while_yes("more", [round]))
  var interview = Interview(Form([ask("n", "", :number(0, 120)), section]))
  interview.answer(at("n"), :number(120))
  for number in 1..=120 {
    expect interview.next()?.place == at("more", ["{number}"])
    interview.answer(at("more", ["{number}"]), :yes_no(number < 120))
  }

  expect interview.submit().size == 121
}

test "a refusal names the round as well as the question" {
  var interview = with_two_pets()
  interview.answer(at("pets"), :items(["Rex", "Bo"]))
  (kind, food, gone) = (at("kind", ["Bo"]), at("food", ["Bo"]), at("kind", ["Tom"]))
  expect interview.answer(gone, :text("cat")) fails :off_route(place) and place == gone
  expect interview.answer(food, :text("cod")) fails :waiting(place) and place == food
  expect interview.answer(kind, :number(1)) fails :does_not_fit(place) and place == kind
  expect interview.confirm(gone) fails :off_route(place) and place == gone
  expect interview.confirm(food) fails :waiting(place) and place == food
  expect interview.confirm(kind) fails :nothing_to_confirm(place) and place == kind
}

// Were it allowed, a section would have two rounds with one name.
test "an option can't be listed twice" {
  expect Form([ask("days", "", :many_of(["Mon", "Mon"]))]) fails :repeated_option("days")
}

test "a section of thousands of rounds keeps its answers when it shrinks and grows again" {
  var interview = Interview(Form([
    ask("seats", "", :number(0, 5000)),
    :times("seats", [ask("email", "", :text)]),
  ]))

  interview.answer(at("seats"), :number(5000))
  interview.answer(at("email", ["5000"]), :text("a@b"))
  interview.answer(at("seats"), :number(1))
  preview = interview.preview(at("seats"), :number(5000))
  expect preview.to_answer.size == 4998 and preview.restored == [at("email", ["5000"])]
}

test "a form whose count has no real limit is refused, before anyone can answer it" {
  count = ask("seats", "", :number(0, Int.max_value()))
  expect Form([count, :times("seats", [ask("email", "", :text)])]) fails :too_many_rounds("seats")
}

type Count = Int where it >= 0

// Nests a counted section for each of `highs`, with other blocks between them. Every count is asked
// first, so one answer can repeat the whole nest.
fn nested_counts(highs: [Count]) -> List<Step> {
  var counts = List<Step>(), nest: List<Step> = [ask("use", "", :text)]
  for index, high in highs {
    id = "count{index}"
    counts.push(ask(id, "", :number(0, high)))
    nest = [
      :times(id, []),
      :times(id, if index % 2 == 0 { nest } else { [:when(:all_of([]), nest)] }),
    ]
  }

  counts + nest
}

test "a form is accepted just when its counts can't repeat anything over a million times" (
  highs: List<Count>,
) {
  var rounds: Int? = 1
  for high in highs { rounds = rounds?.checked_mul(max(high, 1)) }
  if rounds is some(total) and total <= 1_000_000 {
    expect Form(nested_counts(highs)) succeeds
  } else {
    expect Form(nested_counts(highs)) fails :too_many_rounds(_)
  }
}

test "max_rounds can be lowered or raised, and a form may have exactly that many" {
  expect Form(nested_counts([3, 4]), max_rounds: 11) fails :too_many_rounds("count0")
  var interview = Interview(Form(nested_counts([3, 4]), max_rounds: 12))
  interview.answer(at("count0"), :number(3))
  interview.answer(at("count1"), :number(4))
  expect interview.stops().count(stop => stop.place.question == "use") == 12

  expect Form(nested_counts([1000, 1000])) succeeds
  expect Form(nested_counts([1000, 1001])) fails :too_many_rounds(_)
  expect Form(nested_counts([1000, 1001]), max_rounds: 2_000_000) succeeds
}
