// When a round can't be put back into an "add another" section, and that putting one back costs
// nobody their place.

import random
import ../retrace { Condition, Form, Interview, Step, Stop, Value, ask, at }
import ./helpers { expect_refused, outline, reply, say, submitted }
import ./samples { OnSundays, asked_before_each, household, sunday_guests, yearly }

const more = at("more")
const year = at("year")

test "nobody can be put back if nobody was removed" {
  expect_refused(household(), :put_back(more), :nothing_to_put_back(more))
}

test "a round can't be put back while the yes before it has to wait" {
  var interview = household(["born"])
  interview.apply(:remove(more, 4))
  interview.answer(at("name", ["3"]), :text("Si"))
  expect_refused(interview, :put_back(more), :cannot_say_yes(more))
}

test "a round can't be put back after a yes/no that's skipped or undecided" {
  var interview = sunday_guests(each(OnSundays.all))
  interview.apply(:remove(more, 2))
  say(edit interview, [each(("day", "Mon"), ("year", "2027"))])
  expect_refused(interview, :put_back(more), :cannot_say_yes(more))
}

test "round 1 needs no yes, so it can be put back off the route" {
  var interview = sunday_guests(each(OnSundays.all))
  before = submitted(interview)
  interview.apply(:remove(more, 1))
  say(edit interview, [("day", "Mon")])
  interview.apply(:put_back(more))
  say(edit interview, [("day", "Sun")])
  expect submitted(interview) == before
}

test "someone can't take a lower number while that round is on hold" {
  var interview = household(["name"])
  interview.apply(:remove(more, 4))
  interview.answer(at("name", [each("1", "2")]), :text("Jo"))
  expect_refused(interview, :put_back(more), :rounds_on_hold(more))
}

test "someone can't take the number of an empty round while a later one is on hold" {
  var interview = household(["name"])
  interview.apply(:remove(more, 4))

  // An empty round is removed from the end, and put back in front of Bob.
  interview.answer(at("more", ["3"]), :yes_no(true))
  interview.apply(:remove(more, 4))
  interview.answer(at("more", ["1"]), :yes_no(false))
  interview.apply(:put_back(more))
  interview.answer(at("name", ["1"]), :text("Jo"))
  expect interview.fates().get(at("name", ["2"])) is none
  expect_refused(interview, :put_back(more), :rounds_on_hold(more))
}

test "someone can't be put back ahead of an earlier person who's on hold" {
  var interview = yearly(["Ann", "Bob", "Cy"])
  interview.apply(:remove(more, 3))
  interview.answer(year, :number(2026))
  expect_refused(interview, :put_back(more), :rounds_on_hold(more))

  interview.confirm(at("more", ["1"]))
  interview.apply(:put_back(more))
  expect outline(interview)
    == "year=2026 name[1]=Ann more[1]=yes name[2]=Bob more[2]=yes name[3]=Cy more[3]~no"

  interview.confirm(at("more", ["3"]))
  interview.answer(year, :number(2025))
  expect submitted(interview) == "year=2025 name[1]=Ann more[1]=yes name[2]=Bob more[2]=no"
}

// Accepts all that's offered, and stops at the end or at a new person's name.
fn confirm_all(edit interview: Interview) {
  while interview.next() is some(stop) and stop.status is :needs_confirming(_) {
    interview.confirm(copy stop.place)
  }
}

test "whoever was never removed is there in every year, once the offers are confirmed" (seed: u32) {
  set_time_limit(120s)
  var rng = random.new(seed), never_removed: List<Text> = ["Ann", "Bob", "Cy", "Di", "Ed"]
  var interview = yearly(never_removed)
  for _ in 0..16 {
    match rng.below(4) {
      0 => interview.answer(year, :number(2025 + rng.below(3)))
      1 => if interview.next() is some(stop) {
        interview.confirm(copy stop.place) catch _ {}
      }
      2 => interview.apply(:put_back(more)) catch _ {}
      else => {
        number = 1 + rng.below(5)
        leaver = interview.value(at("name", ["{number}"]))
        interview.apply(:remove(more, number)) catch _ { continue }
        never_removed.retain(name => leaver != :text(name))
      }
    }

    var finished = copy interview
    for number in 2025..=2027 {
      finished.answer(year, :number(number))
      confirm_all(edit finished)
      values = finished.stops().filter_map(stop => stop.status.value())
      expect never_removed.all(name => values.has(:text(name)))
    }
  }
}

const add = at("add")
const is_adding = Condition.equals("add", :yes_no(true))

test "someone can't be put back with a no that would leave them out" {
  var interview = asked_before_each()
  interview.apply(:remove(add, 2))
  interview.answer(at("add", ["1"]), :yes_no(false))
  expect_refused(interview, :put_back(add), :would_go_dormant(add))

  interview.answer(at("add", ["1"]), :yes_no(true))
  interview.apply(:put_back(add))
  expect submitted(interview) == "add[1]=yes name[1]=Ann add[2]=yes name[2]=Bob add[3]=no"
}

test "a no may leave out a question that has no answer, or one that's dormant anyway" {
  var interview = Interview(Form([
    :while_yes("add", [
      ask("works", "", :yes_no),
      :when(:equals("works", :yes_no(true)), [ask("job", "", :text)]),
      ask("add", "", :yes_no),
      :when(is_adding, [ask("why", "", :text)]),
    ]),
  ]))

  reply(edit interview, [:yes_no(false), :yes_no(true), :text("room"), :yes_no(true), :text("vet")])
  interview.answer(at("works", ["2"]), :yes_no(false))
  interview.answer(at("add", ["2"]), :yes_no(true))
  interview.apply(:remove(add, 2))
  interview.answer(at("add", ["1"]), :yes_no(false))
  interview.apply(:put_back(add))
  expect submitted(interview) == "works[1]=no add[1]=yes why[1]=room works[2]=no add[2]=no"
}

// The yes/no comes first or in the middle, and a yes leads to a name, to an inner section or both.
fn asking_early(has_note: Bool, has_name: Bool) -> Form {
  toys = Step.while_yes("again", [ask("toy", "", :text), ask("again", "", :yes_no)])
  var body: List<Step> = [ask("add", "", :yes_no), :when(is_adding, [toys])]
  if has_name { body.push(:when(is_adding, [ask("name", "", :text)])) }
  if has_note { body.insert(0, ask("note", "", :text)) }
  Form([:while_yes("add", body)])
}

fn standing_texts(stops: [Stop]) -> List<Value> {
  stops.filter_map(stop => stop.status.value()).filter(value => value is :text(_))
}

test "whoever is put back returns with all that stood when they were removed" (
  seed: u32,
  has_note: Bool,
  has_name: Bool,
) {
  set_time_limit(120s)
  var rng = random.new(seed), interview = Interview(asking_early(has_note, has_name))
  var removed = List<List<Value>>()
  for turn in 0..60 {
    match rng.below(8) {
      0 => {
        number = 1 + rng.below(3)
        own = standing_texts(interview.stops().filter(stop => stop.place.rounds[0] == "{number}"))
        interview.apply(:remove(add, number)) catch _ { continue }
        removed.push(own)
      }
      1 => {
        interview.apply(:put_back(add)) catch _ { continue }
        own = removed.pop() else panic("someone was removed")
        expect own.all(text => standing_texts(interview.stops()).has(text))
      }
      else => {
        stop = interview.stops()[rng.below(interview.stops().size)]
        is_text = stop.question.kind == :text
        interview.answer(
          stop.place,
          if is_text { :text("{turn}") } else { :yes_no(rng.below(3) > 0) },
        )
      }
    }
  }
}
