// Sections that have the same driver share their rounds.

import json
import random
import ../retrace { Fact, Form, Interview, Place, Preview, Step, Stop, ask, at }
import ./helpers { outline, random_open_stop, submitted }
import ./random_forms { random_steps, random_value }

fn kinds() -> Step {
  :for_each("pets", [ask("kind", "", :one_of(["dog", "cat"]))])
}

fn details() -> Step {
  :for_each("pets", [
    :when(:equals("kind", :text("dog")), [ask("breed", "", :text)]),
    ask("food", "", :text, depends_on: ["kind"]),
  ])
}

fn pets_form() -> Form { Form([ask("pets", "", :list), kinds(), details()]) }

fn with_rex_and_tom(take form: Form) -> Interview {
  var interview = Interview(form)
  interview.answer(at("pets"), :items(["Rex", "Tom"]))
  interview.answer(at("kind", ["Rex"]), :text("dog"))
  interview.answer(at("kind", ["Tom"]), :text("cat"))
  interview
}

fn finished() -> Interview {
  var interview = with_rex_and_tom(pets_form())
  interview.answer(at("breed", ["Rex"]), :text("lab"))
  interview.answer(at("food", ["Rex"]), :text("meat"))
  interview.answer(at("food", ["Tom"]), :text("fish"))
  interview
}

fn context_at(interview: Interview, place: Place) -> Text? {
  (try interview.stop(place)?.context).map(fact => "{fact}").join(", ")
}

test "a second section over the pets goes by each pet's own kind" {
  interview = with_rex_and_tom(pets_form())
  expect outline(interview)
    == "pets=Rex, Tom kind[Rex]=dog kind[Tom]=cat breed[Rex]? food[Rex]? food[Tom]?"
  expect context_at(interview, at("food", ["Tom"])) == "kind[Tom] = cat"
  expect submitted(finished())
    == "pets=Rex, Tom kind[Rex]=dog kind[Tom]=cat breed[Rex]=lab food[Rex]=meat food[Tom]=fish"
}

test "adding a pet leaves the others' answers standing" {
  var interview = finished()
  expect interview.preview(at("pets"), :items(["Rex", "Tom", "Bo"])) == Preview {
    to_answer: [at("kind", ["Bo"]), at("food", ["Bo"])],
    next: at("kind", ["Bo"]),
    is_route_known: false,
  }

  interview.answer(at("pets"), :items(["Rex", "Tom", "Bo"]))
  expect outline(interview)
    == "pets=Rex, Tom, Bo kind[Rex]=dog kind[Tom]=cat kind[Bo]? "
      + "breed[Rex]=lab food[Rex]=meat food[Tom]=fish food[Bo]…"
}

test "changing one pet's kind affects only that pet, and can be undone" {
  var interview = finished()
  interview.answer(at("kind", ["Rex"]), :text("cat"))
  expect outline(interview)
    == "pets=Rex, Tom kind[Rex]=cat kind[Tom]=cat food[Rex]~meat food[Tom]=fish"
  expect interview.fates().get(at("breed", ["Rex"])) == :dormant
  interview.answer(at("kind", ["Rex"]), :text("dog"))
  expect interview == finished()
}

fn is_one_dog(facts: [Fact]) -> Bool { facts is [fact] and fact.value == :text("dog") }

test "a custom condition is passed only its own round's answers" {
  breeds = Step.for_each("pets", [:when(:custom(["kind"], is_one_dog), [ask("breed", "", :text)])])
  expect outline(with_rex_and_tom(Form([ask("pets", "", :list), kinds(), breeds])))
    == "pets=Rex, Tom kind[Rex]=dog kind[Tom]=cat breed[Rex]?"
}

test "counted sections share their rounds only if they have the same driver" {
  var interview = Interview(Form([
    ask("people", "", :number(0, 9)),
    ask("cars", "", :number(0, 9)),
    :times("people", [ask("age", "", :number(0, 120))]),
    :times("people", [:when(:at_least("age", 16), [ask("job", "", :text)])]),
    :times("cars", [:when(:at_least("age", 16), [ask("driver", "", :text)])]),
  ]))

  interview.answer(at("people"), :number(3))
  interview.answer(at("cars"), :number(2))
  for index, age in [40, 9, 16] { interview.answer(at("age", ["{index + 1}"]), :number(age)) }
  expect outline(interview)
    == "people=3 cars=2 age[1]=40 age[2]=9 age[3]=16 job[1]? job[3]? driver[1]? driver[2]?"
}

test "each section is matched separately, and nested ones pair off outermost first" {
  var interview = with_rex_and_tom(Form([
    ask("pets", "", :list),
    ask("years", "", :list),
    kinds(),
    :for_each("years", [:for_each("pets", [ask("weight", "", :number(0, 99), ["kind"])])]),
    :for_each("pets", [
      ask("diet", "", :text, depends_on: ["weight"]),
      :for_each("pets", [ask("likes", "", :yes_no, depends_on: ["kind"])]),
    ]),
  ]))

  interview.answer(at("years"), :items(["2025", "2026"]))
  interview.answer(at("weight", ["2025", "Tom"]), :number(4))
  interview.answer(at("weight", ["2026", "Tom"]), :number(5))
  interview.answer(at("weight", ["2025", "Rex"]), :number(30))
  expect interview.stop(at("diet", ["Rex"]))?.status == :waiting
  expect interview.stop(at("diet", ["Tom"]))?.status == :unanswered

  interview.answer(at("weight", ["2026", "Rex"]), :number(31))
  expect context_at(interview, at("diet", ["Tom"]))
    == "kind[Tom] = cat, weight[2025][Tom] = 4, weight[2026][Tom] = 5"
  expect context_at(interview, at("likes", ["Rex", "Tom"])) == "kind[Rex] = dog"
}

test "an earlier section's question drives a section only where its round is known" {
  litters: List<Step> = [
    ask("pets", "", :list),
    :for_each("pets", [ask("litter", "", :number(0, 9))]),
  ]
  names = Step.times("litter", [ask("name", "", :text)])
  expect Form(litters + [names]) fails :cannot_drive_section("litter")

  var interview = Interview(Form(litters + [Step.for_each("pets", [names])]))
  interview.answer(at("pets"), :items(["Rex", "Tom"]))
  interview.answer(at("litter", ["Rex"]), :number(2))
  interview.answer(at("litter", ["Tom"]), :number(0))
  expect outline(interview)
    == "pets=Rex, Tom litter[Rex]=2 litter[Tom]=0 name[Rex][1]? name[Rex][2]?"
}

test "a later section waits while it's undecided whether the earlier one is taken" {
  var interview = Interview(Form([
    ask("pets", "", :list),
    ask("insured", "", :yes_no),
    :when(:equals("insured", :yes_no(true)), [kinds()]),
    details(),
  ]))

  interview.answer(at("pets"), :items(["Rex", "Tom"]))
  expect outline(interview) == "pets=Rex, Tom insured? food[Rex]… food[Tom]…"
  expect not interview.is_route_known()

  interview.answer(at("insured"), :yes_no(false))
  expect outline(interview) == "pets=Rex, Tom insured=no food[Rex]? food[Tom]?"
  expect interview.stop(at("food", [each("Rex", "Tom")]))?.context == []
  expect interview.is_route_known()
}

test "a section that's undecided for one pet doesn't hold up another's" {
  var interview = Interview(Form([
    ask("pets", "", :list),
    :for_each("pets", [ask("toys", "", :list), :for_each("toys", [ask("color", "", :text)])]),
    :for_each("pets", [
      :for_each("toys", [ask("shade", "", :text, depends_on: ["color"])]),
      ask("favorite", "", :text, depends_on: ["color"]),
    ]),
  ]))

  interview.answer(at("pets"), :items(["Rex", "Tom"]))
  interview.answer(at("toys", ["Tom"]), :items(["ball", "mouse"]))
  interview.answer(at("color", ["Tom", "ball"]), :text("red"))
  expect outline(interview)
    == "pets=Rex, Tom toys[Rex]? toys[Tom]=ball, mouse color[Tom][ball]=red color[Tom][mouse]? "
      + "favorite[Rex]… shade[Tom][ball]? shade[Tom][mouse]… favorite[Tom]…"

  interview.answer(at("color", ["Tom", "mouse"]), :text("gray"))
  expect context_at(interview, at("favorite", ["Tom"]))
    == "color[Tom][ball] = red, color[Tom][mouse] = gray"
}

test "an answer that was saved with every pet's kind in its context needs confirming" {
  rex = `{"place":{"question":"kind","rounds":["Rex"]},"value":{"text":"dog"}}`
  tom = `{"place":{"question":"kind","rounds":["Tom"]},"value":{"text":"cat"}}`
  saved = """
    \{"answers":[
      [\{"question":"pets","rounds":[]},[\{"value":\{"items":["Rex","Tom"]},"context":[]}]],
      [\{"question":"kind","rounds":["Rex"]},[\{"value":\{"text":"dog"},"context":[]}]],
      [\{"question":"kind","rounds":["Tom"]},[\{"value":\{"text":"cat"},"context":[]}]],
      [\{"question":"breed","rounds":["Rex"]},[\{"value":\{"text":"lab"},"context":[]}]],
      [\{"question":"food","rounds":["Rex"]},[\{"value":\{"text":"meat"},"context":[{rex},{tom}]}]],
      [\{"question":"breed","rounds":["Tom"]},[\{"value":\{"text":"siamese"},"context":[]}]],
      [\{"question":"food","rounds":["Tom"]},[\{"value":\{"text":"fish"},"context":[{rex},{tom}]}]]]}
    """

  interview = Interview.resume(pets_form(), json.decode(saved))
  expect outline(interview)
    == "pets=Rex, Tom kind[Rex]=dog kind[Tom]=cat breed[Rex]=lab food[Rex]~meat food[Tom]~fish"
  expect interview.fates().get(at("breed", ["Tom"])) == :dormant
}

fn in_round(name: Text, place: Place) -> Place { Place { ..place, rounds: [name] + place.rounds } }

fn facts_in_round(name: Text, facts: [Fact]) -> List<Fact> {
  facts.map(fact => Fact { ..fact, place: in_round(name, fact.place) })
}

// What a stop would be if the whole of its form were in this round.
fn stop_in_round(name: Text, stop: Stop) -> Stop {
  var moved = Stop { ..stop, place: in_round(name, stop.place) }
  moved.context = stop.context.map(facts => facts_in_round(name, facts))
  if edit moved.status is :needs_confirming(offer) {
    offer.context = facts_in_round(name, offer.context)
  }

  moved
}

// Each step of a form for one person gets a section of its own, which goes through everybody.
test "everyone is asked just what they'd be asked alone, whatever the others say" (seed: u32) {
  set_time_limit(120s)
  steps = random_steps(seed)
  names: List<Text> = ["1", "2"]
  is_counted = seed % 2 == 0
  people = ask("people", "", if is_counted { :number(0, 2) } else { :list })
  sections = steps.map(step => {
    if is_counted { Step.times("people", [step]) } else { Step.for_each("people", [step]) }
  })

  var together = Interview(Form([people] + sections))
  together.answer(at("people"), if is_counted { :number(2) } else { :items(names) })
  var rng = random.new(Int(seed) + 1), alone = List.filled(names.size, Interview(Form(steps)))
  for _ in 0..40 {
    person = rng.below(names.size)
    stop = random_open_stop(edit rng, alone[person])
    value = random_value(edit rng, stop.question.kind)
    alone[person].answer(stop.place, value)
    together.answer(in_round(names[person], stop.place), value)

    expect together.is_route_known() == alone.all(own => own.is_route_known())
    for index, name in names {
      expect together.stops().filter(each => each.place.rounds.first() == name)
        == alone[index].stops().map(each => stop_in_round(name, each))
    }
  }
}
