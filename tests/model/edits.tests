// The model of removing, putting back and renaming a round.

import ../../retrace { Edit, Fact, Place, Preview, Step, Value }
import ./route {
  Entry, Loop, Model, Removal, Visit, agree, expected_preview, fits, path_of, replayed,
}

// A change to the rounds that one answer drives. A name that isn't in `names` stays.
data Shuffle { section: Place, names: Map<Text, Text> }

// `extra` is 1 if the place names an "add another" section, and so lacks its last round.
fn Model.shuffled(self, shuffle: Shuffle, place: Place, extra: Int = 0) -> Place {
  home = @homes.get(place.question) else return place
  if home.size != place.rounds.size + extra { return place }
  own = path_of(
    @homes.get(shuffle.section.question) else panic("it's asked"),
    shuffle.section.rounds,
  )
  path = path_of(home, place.rounds)
  rounds = List.filled_by(path.size, depth => {
    is_driven = home[depth].id == shuffle.section.question and agree(own, path[..depth])
    if is_driven and shuffle.names.get(path[depth].name) is some(name) {
      name
    } else {
      path[depth].name
    }
  })

  Place { question: place.question, rounds }
}

fn Model.shuffled_fact(self, shuffle: Shuffle, fact: Fact) -> Fact {
  var value = fact.value
  is_list = @loop_of(shuffle.section)?.style == :for_each and fact.place == shuffle.section
  if is_list and fact.value is :items(items) {
    value = :items(items.map(item => copy shuffle.names.get(item) else item))
  }

  Fact { place: @shuffled(shuffle, fact.place), value }
}

fn Model.shuffled_context(self, shuffle: Shuffle, context: Set<Fact>) -> Set<Fact> {
  Set.of(context.map(fact => @shuffled_fact(shuffle, fact)))
}

// The visits only get their new names, and have to be walked again.
fn Model.after_shuffle(self, shuffle: Shuffle) -> Model {
  log = @log.map(entry => {
    fact = @shuffled_fact(shuffle, Fact { place: entry.place, value: entry.value })
    Entry {
      ..entry,
      place: fact.place,
      value: fact.value,
      context: @shuffled_context(shuffle, entry.context),
    }
  })

  removals = @removals.map(removal => {
    Removal {
      ..removal,
      section: @shuffled(shuffle, removal.section, if removal.is_add_another { 1 } else { 0 }),
    }
  })

  visits = @visits.map(visit => Visit {
    ..visit,
    place: @shuffled(shuffle, visit.place),
    context: visit.context.map(context => @shuffled_context(shuffle, context)),
  })

  Model { ..self, log, removals, visits }
}

fn Model.loop_of(self, section: Place) -> Loop? {
  found = try @loops.first_where(each => each.id == section.question)
  depth = (try @homes.get(found.id)).size - if found.style == :while_yes { 1 } else { 0 }
  if section.rounds.size == depth { found } else { none }
}

fn yes_no_of(section: Place, round: Int) -> Place {
  Place { question: section.question, rounds: section.rounds + ["{round}"] }
}

// Returns the entry that answering would log, or none if it would be refused.
fn Model.answer(self, place: Place, value: Value) -> Entry? {
  visit = try @visit_at(place)
  if fits(visit.kind, value) { Entry { place, context: try visit.context, value } } else { none }
}

fn Model.last_round(self, section: Place, found: Loop) -> Int? {
  if found.style == :times {
    return if @visit_at(section)?.value is some(:number(count)) { count } else { none }
  }

  @laps.count(path => {
    path.last()?.section == found.section
      and path.map(round => round.name).starts_with(section.rounds)
  })
}

// Whether a round from this one on is on the route, or has an answer on hold.
fn Model.goes_as_far(self, section: Place, found: Loop, first: Int) -> Bool {
  (@last_round(section, found) else 0) >= first or @has_on_hold(section, first)
}

fn Model.has_on_hold(self, section: Place, first: Int) -> Bool {
  later = Shuffle { section, names: Map.of(numbers_from(first), n => ("{n}", "later")) }
  @log.any(entry => @shuffled(later, entry.place) != entry.place and @fate(entry.place) == :on_hold)
}

// No test has anywhere near so many rounds.
fn numbers_from(first: Int) -> List<Int> { List.filled_by(100, index => first + index) }

// What an edit does. `replies` are the answers that it gives first, and `own` is for a returning
// round's yes/no.
data Plan {
  shuffle: Shuffle,
  removals: List<Removal>,
  replies: List<Entry> = [],
  own: Fact? = none,
}

// Returns none if the edit is refused outright.
fn Model.plan(self, change: Edit) -> Plan? {
  match change {
    :remove(section, number) => @plan_removal(section, number)
    :put_back(section) => @plan_return(section)
    :rename(list, item, new_name) => @plan_renaming(list, item, new_name)
    :correct(_, _) => panic("a correction moves no rounds, so it needs no plan")
  }
}

fn Model.plan_removal(self, section: Place, number: Int) -> Plan? {
  found = try @loop_of(section)
  if found.style == :for_each { return none }
  last = try @last_round(section, found)
  if number < 1 or number > last { return none }
  var replies = List<Entry>()
  if found.style == :times {
    replies.push(try @answer(section, :number(last - 1)))
  } else if not @goes_as_far(section, found, number + 1) {
    replies.push(try @answer(yes_no_of(section, number - 1), :yes_no(false)))
  }

  taken = @facts_stored().flat_map(fact => fact.place.rounds)
    + @removals.flat_map(removal => removal.section.rounds + [removal.name])
  name = copy try numbers_from(1).map(n => "removed #{n}").first_where(each => not taken.has(each))
  var names = Map.of(numbers_from(number), n => ("{n}", "{n - 1}"))
  names["{number}"] = name
  removal = Removal { section, is_add_another: found.style == :while_yes, number, name }
  Plan { shuffle: Shuffle { section, names }, removals: @removals + [removal], replies }
}

fn Model.plan_return(self, section: Place) -> Plan? {
  found = try @loop_of(section)
  if found.style == :for_each { return none }
  last = try @last_round(section, found)
  removal = try @removals.last_where(each => {
    each.section == section and each.is_add_another == (found.style == :while_yes)
  })

  number = if removal.number <= last { removal.number } else { last + 1 }
  var names = Map.of(numbers_from(number), n => ("{n}", "{n + 1}"))
  names[removal.name] = "{number}"
  var plan = Plan {
    shuffle: Shuffle { section, names },
    removals: @removals.filter(each => each != removal),
  }

  if found.style == :times {
    plan.replies.push(try @answer(section, :number(last + 1)))
    return plan
  }

  if number < removal.number and @has_on_hold(section, number) { return none }
  if removal.number > 1 {
    plan.replies.push(try @answer(yes_no_of(section, number - 1), :yes_no(true)))
  }

  plan.own = Fact {
    place: yes_no_of(section, number),
    value: :yes_no(@goes_as_far(section, found, number)),
  }

  plan
}

fn Model.plan_renaming(self, list: Place, item: Text, new_name: Text) -> Plan? {
  _ = try @loop_of(list)
  visit = try @visit_at(list)
  if visit.kind != :list or not (visit.value is some(:items(items)) and items.has(item)) {
    return none
  }

  // The name is in use if changing it would change anything.
  probe = Shuffle { section: list, names: Map.of_pairs([(new_name, "{new_name}!")]) }
  is_used = @facts_stored().any(fact => @shuffled_fact(probe, fact) != fact)
    or @after_shuffle(probe).removals != @removals
  if is_used { return none }
  Plan {
    shuffle: Shuffle { section: list, names: Map.of_pairs([(item, new_name)]) },
    removals: @removals,
  }
}

// The log also has the values that have been replaced, which aren't stored.
fn Model.facts_stored(self) -> List<Fact> {
  Set.of(@log.map(entry => entry.place))
    .keys()
    .flat_map(place => @stored(place))
    .flat_map(entry => {
      entry.context.keys() + [Fact { place: entry.place, value: entry.value }]
    })
}

// Returns the model after an edit, and the edit's preview, or none if it's refused.
pub fn edited(model: Model, steps: [Step], change: Edit) -> (Model, Preview)? {
  plan = try model.plan(change)
  moved = Model { ..model, log: model.log + plan.replies, removals: plan.removals }.after_shuffle(
    plan.shuffle
  )
  var after = replayed(steps, moved.log, moved.removals)
  var changed = plan.replies.map(entry => entry.place)
  if plan.own is some(own)
      and after.visit_at(own.place)?.value is some(value)
      and value != own.value {
    reply = after.answer(own.place, own.value) else panic("it stands")
    replied = replayed(steps, after.log + [reply], after.removals)
    own_round = Shuffle {
      ..plan.shuffle,
      names: Map.of_pairs([(copy try own.place.rounds.last(), "own")]),
    }

    hides_own = after.log.any(entry => {
      model.shuffled(own_round, entry.place) != entry.place
        and after.fate(entry.place) != :dormant
        and replied.fate(entry.place) == :dormant
    })

    if own.value == :yes_no(false) and hides_own { return none }
    after = replied
    changed.push(own.place)
  }

  old_fates =
    Map.of_pairs(model.fates().map((place, fate) => (model.shuffled(plan.shuffle, place), fate)))
  gone = old_fates.keys().filter(place => model.is_removed(place))
  taken_away = model.fates().keys().filter(place => {
    not model.stored(place).is_empty()
      and not model.is_removed(place)
      and gone.has(model.shuffled(plan.shuffle, place))
  })

  preview = expected_preview(moved, old_fates, after, changed + gone)
  (after, Preview { ..preview, taken_away })
}
