// Checks that answers stay with their owners. Each answer spells out whom it was given for, and a
// plain list says who is in each round.

import random { Rng }
import ../retrace { Edit, Fact, Form, Interview, Place, Step, Value, ask, at }
import ./helpers { likely_stop }

type Style = counted | add_another | listed

fn club(style: Style) -> Form {
  body: List<Step> = [ask("name", "", :text), ask("job", "", :text, depends_on: ["name", "day"])]
  owes: List<Step> = [ask("owes", "", :text, depends_on: ["name"])]
  middle: List<Step> = match style {
    :counted => [
      ask("who", "", :number(0, 5), depends_on: ["day"]),
      :times("who", body),
      :times("who", [:times("who", owes)]),
    ]
    :add_another => [:while_yes("who", body + [ask("who", "", :yes_no, depends_on: ["job"])])]
    :listed => [
      ask("who", "", :list, depends_on: ["day"]),
      :for_each("who", body),
      :for_each("who", [:for_each("who", owes)]),
    ]
  }

  Form([ask("day", "", :number(1, 2))] + middle + [ask("rent", "", :yes_no, depends_on: ["job"])])
}

// `owners` has the person in each round that has ever come up, by the round's name.
type Roster {
  owners: Map<Text, Int> = Map(),
  removed: List<(Int, Int)> = [],  // Each is a person, and the number that their round had.
  people: Int = 0,
  given: Set<Text> = Set(),
}

fn Roster.owner(edit self, round: Str) -> Int {
  @people += 1
  @owners.get_or_insert(round, @people)
}

fn Roster.label(edit self, place: Place) -> Text {
  "{place.question} of {place.rounds.map(round => @owner(round))}"
}

// Takes out the people in the first 60 rounds, which is more than a test reaches.
fn Roster.queue(edit self) -> List<Int> { List.filled_by(60, index => @owner("{index + 1}")) }

fn Roster.seat(edit self, queue: [Int]) {
  @owners.clear()
  for index, person in queue { @owners["{index + 1}"] = person }
}

fn Roster.follow(edit self, change: Edit, rounds_on_route: Int) {
  match change {
    :remove(_, number) => {
      var queue = @queue()
      @removed.push((queue.remove(number - 1), number))
      @seat(queue)
    }
    :put_back(_) => {
      (person, number) = @removed.pop() else panic("someone was removed")
      var queue = @queue()
      queue.insert(min(number - 1, rounds_on_route), person)
      @seat(queue)
    }
    :rename(_, name, new_name) => {
      @owners[new_name] = @owner(name)
      _ = @owners.swap_remove(name)
    }
    :correct(_, _) => {}
  }
}

const names: List<Text> = ["a", "b", "c", "d", "e"]

fn answer_something(edit rng: Rng, edit interview: Interview, edit roster: Roster) {
  stop = likely_stop(edit rng, interview, stray_one_in: 6)
  value: Value = match stop.question.kind {
    :text => :text(roster.label(stop.place))
    :number(low, high) => :number(low + rng.below(high - low + 1))
    :list => :items(names.filter(_ => rng.below(2) == 0))
    else => :yes_no(rng.below(4) > 0)
  }

  if value is :text(label) { roster.given.add(label) }
  interview.answer(stop.place, value)
}

fn expect_right_owners(interview: Interview, edit roster: Roster) {
  var kept = Set<Text>()
  for place, _ in interview.fates() {
    for answer in interview.stored(place) {
      if answer.value is :text(label) { kept.add(label) }
      for fact in answer.context + [Fact { place, value: answer.value }] {
        is_present = not fact.place.rounds.any(round => round.starts_with("removed"))
        if is_present and fact.value is :text(label) { expect label == roster.label(fact.place) }
      }
    }
  }

  expect kept == roster.given
}

test "after any edits, every answer is with the person it was given for, and none is lost" (
  seed: u32,
  style: Style,
) {
  set_time_limit(120s)
  var rng = random.new(seed), interview = Interview(club(style)), roster = Roster {}
  for _ in 0..20 {
    for _ in 0..4 { answer_something(edit rng, edit interview, edit roster) }
    change: Edit = if style == :listed {
      :rename(at("who"), names[rng.below(5)], "{names[rng.below(5)]}{"!".repeat(rng.below(2))}")
    } else if rng.below(2) == 0 {
      :remove(at("who"), 1 + rng.below(4))
    } else {
      :put_back(at("who"))
    }

    rounds_on_route = interview.stops().count(stop => stop.place.question == "name")
    interview.apply(change) catch _ { continue }
    roster.follow(change, rounds_on_route)
    expect_right_owners(interview, edit roster)
  }
}
