// The edits that remove a numbered round and put it back.

part of edits

fn numbered_section(form: Form, named: Place) -> Section fails EditRefusal {
  section = Section.find(form, named) else fail :no_such_section(named)
  if section.kind == :free_list { fail :no_such_section(named) }
  section
}

fn remove(form: Form, before: Snapshot, section: Section, number: Int) -> Outcome
    fails EditRefusal {
  claim if succeeds { result.comes_from(form, before.memory, section.named) }

  count = if section.kind == :counted {
    standing_count(before.route, section)
  } else {
    last_round_on_route(form, before.route, section)
  }

  if not (1 <= number <= count) { fail :no_such_round(section.named) }
  reply = if section.kind == :counted {
    recount(before.route, section, count - 1)
  } else if reaches(form, before, section, number + 1) {
    none
  } else if number == 1 {
    fail :only_round(section.named)
  } else {
    say(before.route, section, number - 1, false) else panic("a yes led to the removed round")
  }

  name = unused_name(before.memory)
  move = Move { section, renaming: :take_out(number, name) }
  var memory = move.applied_to(form, before.memory)
  memory.removed.push(RemovedRound { driver: section.driver_in(name), number, name })
  store_and_retrace(form, move, memory, reply)
}

fn put_back(form: Form, before: Snapshot, section: Section) -> Outcome fails EditRefusal {
  claim if succeeds { result.comes_from(form, before.memory, section.named) }

  if section.kind == :counted {
    put_back_counted(form, before, section)
  } else {
    put_back_added(form, before, section)
  }
}

// The round returns at its old number, or else after the last one, and the count goes up.
fn put_back_counted(form: Form, before: Snapshot, section: Section) -> Outcome fails EditRefusal {
  claim if succeeds { result.comes_from(form, before.memory, section.named) }

  count = standing_count(before.route, section)
  round = last_removed(before.memory, section)
  reply = recount(before.route, section, count + 1)
  move = Move { section, renaming: :put_in(min(round.number, count + 1), round.name) }
  store_and_retrace(form, move, with_round_back(form, before.memory, move, round), reply)
}

// In an "add another" section, the round takes its number in the same way. The round before it then
// has to say yes, and its own yes/no has to say whether anyone follows.
fn put_back_added(form: Form, before: Snapshot, section: Section) -> Outcome fails EditRefusal {
  claim if succeeds { result.comes_from(form, before.memory, section.named) }

  round = last_removed(before.memory, section)
  number = min(round.number, last_round_on_route(form, before.route, section) + 1)

  // Only round 1 needs no yes. Another can't get one in a section that's off the route.
  yes_before = if round.number == 1 {
    none
  } else {
    say(before.route, section, number - 1, true) else fail :cannot_say_yes(section.named)
  }

  is_followed = if number == round.number {
    reaches(form, before, section, number)
  } else if has_on_hold(form, before, section, number) {
    // The rounds only seem too few. Coming in ahead of the rest, this one could cut them off.
    fail :rounds_on_hold(section.named)
  } else {
    false
  }

  move = Move { section, renaming: :put_in(number, round.name) }
  returned =
    store_and_retrace(form, move, with_round_back(form, before.memory, move, round), yes_before)

  // An edit only changes a yes/no that stands, and only the new route can tell whether this one
  // does. If it's already right, the edit gives it no answer, so a preview lists it like any other.
  own = returned.route.stop(section.driver_in("{number}"))?.status.value()
  if own is none or own == :yes_no(is_followed) { return returned }

  own_reply = say(returned.route, section, number, is_followed)
  replied = store_and_retrace(form, move, returned.memory, own_reply, returned.answered)
  if not is_followed and makes_dormant(form, section, number, returned.route, replied) {
    fail :would_go_dormant(section.named)
  }

  replied
}

// Whether a round has an answer that only its no makes dormant. The yes/no needn't come last, so a
// no can take some of its own round off the route.
fn makes_dormant(form: Form, section: Section, number: Int, before: Route, after: Outcome) -> Bool {
  answered = after.memory.places().filter(place => section.number_at(form, place) == number)
  dormant_anyway = fates.dormant_among(form, before, answered)
  not dormant_anyway.has_all(fates.dormant_among(form, after.route, answered))
}

// Moves a removed round back in among the others, and forgets that it was removed.
fn with_round_back(form: Form, before: Memory, move: Move, round: RemovedRound) -> Memory {
  claim move.keeps(form, before, result)

  var memory = move.applied_to(form, before)
  memory.removed.retain(other => other.name != round.name)
  memory
}

// Returns a name for a round that's about to be removed. A name can outlive its removal, at a place
// that a revised form didn't have when the round was put back, so this looks at all that's stored.
fn unused_name(memory: Memory) -> Text {
  var used = Set.of(memory.removed.map(round => round.name))
  memory.each_mention((place, _) => {
    for round in place.rounds {
      if round.starts_with(removed_prefix) { used.add(round) }
    }
  })

  var number = 1
  while used.has("{removed_prefix}{number}") { number += 1 }
  "{removed_prefix}{number}"
}

fn last_removed(memory: Memory, section: Section) -> RemovedRound fails EditRefusal {
  memory.removed.last_where(round => round.driver == section.driver_in(round.name))
    else fail :nothing_to_put_back(section.named)
}

// A counted section has its standing count of rounds, even while a branch skips it.
fn standing_count(route: Route, section: Section) -> Int fails EditRefusal {
  :number(count) = driver_value(route, section.named) else panic("a count is a number")
  count
}

// Returns the number of an "add another" section's last round, or 0 if it's off the route.
fn last_round_on_route(form: Form, route: Route, section: Section) -> Int {
  // A round has no stop if all of it is undecided, and then the section ends in a gap.
  asked = route.stops.filter_map(stop => section.number_at(form, stop.place))
  undecided = route.gaps.filter(gap => section.ends_in(gap)).map(gap => Int(gap.known_rounds))
  (asked + undecided).max() else 0
}

// Whether an "add another" section has a round from this one on that's on the route, or has an
// answer on hold.
fn reaches(form: Form, state: Snapshot, section: Section, first: Int) -> Bool {
  fates.of(form, state.memory, state.route).any((place, fate) => {
    fate != :dormant and section.number_at(form, place) is some(number) and number >= first
  })
}

// Whether it has an answer on hold, in a round from this one on.
fn has_on_hold(form: Form, state: Snapshot, section: Section, first: Int) -> Bool {
  fates.of(form, state.memory, state.route).any((place, fate) => {
    fate == :on_hold and section.number_at(form, place) is some(number) and number >= first
  })
}

fn recount(route: Route, section: Section, count: Int) -> Reply fails EditRefusal {
  reply_to(route, section.named, :number(count)) else fail :count_out_of_range(section.named)
}

fn say(route: Route, section: Section, round: Int, is_yes: Bool) -> Reply? {
  reply_to(route, section.driver_in("{round}"), :yes_no(is_yes))
}
