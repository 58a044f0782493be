// The edits that remove a numbered round and put it back.

part of edits

fn numbered_section(form: Form, named: Place) -> Section fails EditRefusal {
  section = Section.find(form, named) else fail :no_such_section(named)
  if section.kind == :free_list { fail :no_such_section(named) }
  section
}

fn remove(form: Form, before: Snapshot, section: Section, number: Int) -> Outcome
    fails EditRefusal {
  claim if succeeds { result.comes_from(form, before.memory, section.named) }

  count = rounds_on_route(form, before.route, section)
  if not (1 <= number <= count) { fail :no_such_round(section.named) }
  reply = if section.kind == :counted {
    recount(before.route, section, count - 1)
  } else if reaches(form, before, section, number + 1) {
    none
  } else if number == 1 {
    fail :only_round(section.named)
  } else {
    say(before.route, section, number - 1, false) else panic("a yes led to the removed round")
  }

  name = unused_name(before.memory)
  move = Move { section, renaming: :take_out(number, name) }
  var memory = move.applied_to(form, before.memory)
  memory.removed.push(RemovedRound { driver: section.driver_in(name), number, name })
  retraced(form, move, memory, reply)
}

fn put_back(form: Form, before: Snapshot, section: Section) -> Outcome fails EditRefusal {
  claim if succeeds { result.comes_from(form, before.memory, section.named) }

  count = rounds_on_route(form, before.route, section)
  round = last_removed(before.memory, section)

  // An "add another" section that's off the route has no round to follow.
  if section.kind == :add_another and count == 0 and round.number > 1 {
    fail :cannot_say_yes(section.named)
  }

  number = min(round.number, count + 1)
  reply = if section.kind == :counted {
    some(recount(before.route, section, count + 1))
  } else if number == 1 {
    none
  } else {
    say(before.route, section, number - 1, true) else fail :cannot_say_yes(section.named)
  }

  // The rounds may only seem too few because the rest are on hold. Coming in ahead of those, this
  // one could cut them off with its old no.
  displaces = section.kind == :add_another and reaches(form, before, section, number)
  if displaces and number < round.number { fail :rounds_on_hold(section.named) }

  move = Move { section, renaming: :put_in(number, round.name) }
  var memory = move.applied_to(form, before.memory)
  memory.removed.retain(other => other.name != round.name)
  outcome = retraced(form, move, memory, reply)
  if section.kind == :counted { return outcome }

  // Only the new route can tell whether the round's own yes/no stands.
  own = outcome.route.stop(section.driver_in("{number}"))?.status.value()
  if own != :yes_no(not displaces) { return outcome }
  own_reply = say(outcome.route, section, number, displaces)
  replied = retraced(form, move, outcome.memory, own_reply, outcome.answered)
  if displaces { return replied }

  // The yes/no needn't come last, so a no can take some of its own round off the route.
  answered = replied.memory.places().filter(place => section.number_at(form, place) == number)
  dormant_anyway = fates.dormant_among(form, outcome.route, answered)
  if not dormant_anyway.has_all(fates.dormant_among(form, replied.route, answered)) {
    fail :would_go_dormant(section.named)
  }

  replied
}

// Returns a name for a round that's about to be removed. A name can outlive its removal, at a place
// that a revised form didn't have when the round was put back, so this looks at all that's stored.
fn unused_name(memory: Memory) -> Text {
  var used = Set.of(memory.removed.map(round => round.name))
  memory.each_mention((place, _) => {
    for round in place.rounds {
      if round.starts_with(removed_prefix) { used.add(round) }
    }
  })

  var number = 1
  while used.has("{removed_prefix}{number}") { number += 1 }
  "{removed_prefix}{number}"
}

fn last_removed(memory: Memory, section: Section) -> RemovedRound fails EditRefusal {
  memory.removed.last_where(round => round.driver == section.driver_in(round.name))
    else fail :nothing_to_put_back(section.named)
}

// A counted section has its standing count of rounds, even while a branch skips it.
fn rounds_on_route(form: Form, route: Route, section: Section) -> Int fails EditRefusal {
  if section.kind == :counted {
    :number(count) = driver_value(route, section.named) else panic("a count is a number")
    return count
  }

  // A round has no stop if all of it is undecided, and then the section ends in a gap.
  asked = route.stops.filter_map(stop => section.number_at(form, stop.place))
  undecided = route.gaps.filter(gap => section.ends_in(gap)).map(gap => Int(gap.known_rounds))
  (asked + undecided).max() else 0
}

// Whether an "add another" section has a round from this one on that's on the route, or has an
// answer on hold.
fn reaches(form: Form, state: Snapshot, section: Section, first: Int) -> Bool {
  fates.of(form, state.memory, state.route).any((place, fate) => {
    fate != :dormant and section.number_at(form, place) is some(number) and number >= first
  })
}

fn recount(route: Route, section: Section, count: Int) -> Reply fails EditRefusal {
  reply_to(route, section.named, :number(count)) else fail :count_out_of_range(section.named)
}

fn say(route: Route, section: Section, round: Int, is_yes: Bool) -> Reply? {
  reply_to(route, section.driver_in("{round}"), :yes_no(is_yes))
}
