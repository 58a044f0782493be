// Compares interviews on random forms with a slow model. The model logs every answer, and walks the
// steps as they were written, searching plain lists. It calls nothing of the package's.

import json { Json }
import random { Rng }
import ../retrace {
  Answer, Condition, Edit, Fact, Fate, Form, Interview, Kind, Memory, Place, Preview, Question,
  Step, Stop, Value,
}
import ./helpers { expect_refused, expect_same }
import ./random_forms { random_household, random_steps, random_texts, random_value }

data Entry { place: Place, context: Set<Fact>, value: Value, is_superseded: Bool = false }

// `section` is the path to the section's step in the form. A `while_yes` has no `driver` to share.
data Round { section: Text, driver: Text?, name: Text }

data Visit { place: Place, path: List<Round>, context: Set<Fact>?, value: Value?, kind: Kind }

// A question that may yet be asked somewhere within `path`, but not in the rounds that are done.
data Doubt { id: Text, path: List<Round>, done_rounds: Int }

// `section` is as the caller names it.
data Removal { section: Place, is_add_another: Bool, number: Int, name: Text }

// A repeated section as it's written. `id` is that of its count, list or yes/no.
data Loop { section: Text, id: Text, style: Style }

type Style = for_each | times | while_yes

type Model {
  log: List<Entry> = [],
  removals: List<Removal> = [],
  visits: List<Visit> = [],
  doubts: List<Doubt> = [],
  laps: List<List<Round>> = [],  // The path of each round of a `while_yes` that's on the route.
  loops: List<Loop> = [],
  homes: Map<Text, List<Loop>> = Map(),  // The sections around each question.
  depends_on: Map<Text, List<Text>> = Map(),
}

fn replayed(steps: [Step], log: [Entry], removals: [Removal] = []) -> Model {
  var model = Model { log, removals }
  model.survey(steps, "", [])
  model.walk(steps, "", [])
  model
}

fn Model.survey(edit self, steps: [Step], address: Str, around: List<Loop>) {
  for index, step in steps {
    here = "{address}/{index}"
    match step {
      :ask(question) => {
        @homes[question.id] = around
        @depends_on[question.id] = question.depends_on
      }
      :when(_, body) => @survey(body, "{here}y", around)
      :either(_, body, otherwise) => {
        @survey(body, "{here}y", around)
        @survey(otherwise, "{here}n", around)
      }
      :for_each(id, body) | :times(id, body) | :while_yes(id, body) => {
        style: Style = match step {
          :times(_, _) => :times
          :while_yes(_, _) => :while_yes
          else => :for_each
        }

        @loops.push(Loop { section: here, id, style })
        @survey(body, here, around + [Loop { section: here, id, style }])
      }
    }
  }
}

fn Model.walk(edit self, steps: [Step], address: Str, path: List<Round>) {
  for index, step in steps {
    here = "{address}/{index}"
    match step {
      :ask(question) => @visit(question, path)
      :when(condition, body) => @branch(condition, body, [], here, path)
      :either(condition, body, otherwise) => @branch(condition, body, otherwise, here, path)
      :for_each(id, body) | :times(id, body) => match @round_names(id, path) {
        some(names) => for name in names {
          @walk(body, here, path + [Round { section: here, driver: id, name }])
        }
        none => @doubt(body, path)
      }
      :while_yes(id, body) => @go_round(id, body, here, path)
    }
  }
}

fn Model.branch(
  edit self,
  condition: Condition,
  body: [Step],
  otherwise: [Step],
  here: Str,
  path: List<Round>,
) {
  match @holds(condition, path) {
    some(true) => @walk(body, "{here}y", path)
    some(false) => @walk(otherwise, "{here}n", path)
    none => @doubt(body + otherwise, path)
  }
}

fn Model.round_names(self, id: Str, path: [Round]) -> List<Text>? {
  [visit] = try @settled([id], path) else return []
  match visit.value {
    some(:number(count)) => List.filled_by(count, index => "{index + 1}")
    some(:items(items)) => match visit.kind {
      :many_of(options) => items.sorted_by(item => options.find(item) else panic("it fits"))
      else => items
    }
    else => panic("only a number or items can drive a section")
  }
}

fn Model.go_round(edit self, id: Str, body: [Step], section: Str, path: List<Round>) {
  var done = 0
  loop {
    inside = path + [Round { section, driver: none, name: "{done + 1}" }]
    @laps.push(inside)
    @walk(body, section, inside)
    done += 1
    more = @holds(:equals(id, :yes_no(true)), inside) else return @doubt(body, path, done)
    if not more { return }
  }
}

fn Model.doubt(edit self, steps: [Step], path: [Round], done_rounds: Int = 0) {
  for step in steps {
    match step {
      :ask(question) => @doubts.push(Doubt { id: question.id, path, done_rounds })
      :either(_, body, otherwise) => @doubt(body + otherwise, path, done_rounds)
      :when(_, body) | :for_each(_, body) | :times(_, body) | :while_yes(_, body) => {
        @doubt(body, path, done_rounds)
      }
    }
  }
}

fn Model.visit(edit self, question: Question, path: [Round]) {
  place = Place { question: question.id, rounds: path.map(round => round.name) }
  context = @settled(question.depends_on, path).map(visits => {
    Set.of(
      visits.flat_map(visit => (visit.context else panic("it stands")).keys() + [fact_of(visit)])
    )
  })

  tidy = @fitting(place, question.kind).filter(e => e.value == tidied(question.kind, e.value))
  value = tidy.first_where(entry => entry.context == context and not entry.is_superseded)?.value
  @visits.push(Visit { place, path, context, value, kind: question.kind })
}

// Only values that some version of a form took are logged, so no list has an item twice.
fn fits(kind: Kind, value: Value) -> Bool {
  match value {
    :yes_no(_) => kind == :yes_no
    :number(number) => kind is :number(low, high) and low <= number <= high
    :text(text) => kind == :text or (kind is :one_of(options) and options.has(text))
    :items(items) => kind == :list or (kind is :many_of(options) and items.all(i => options.has(i)))
  }
}

fn tidied(kind: Kind, value: Value) -> Value {
  if kind is :many_of(_) and value is :items(items) { :items(items.sorted()) } else { value }
}

fn fact_of(visit: Visit) -> Fact {
  Fact { place: visit.place, value: visit.value else panic("it stands") }
}

// Returns the visits to these questions that are in the path's own round of each matched section.
fn Model.settled(self, ids: List<Text>, path: [Round]) -> List<Visit>? {
  if @doubts.any(doubt => ids.has(doubt.id) and agree(doubt.path, path)) { return none }
  visits = @visits.filter(visit => ids.has(visit.place.question) and agree(visit.path, path))
  if visits.any(visit => visit.value is none) { none } else { visits }
}

// Each earlier section is matched with itself, or else with the outermost one that's left of those
// with its driver.
fn agree(earlier: [Round], later: [Round]) -> Bool {
  var left = copy later
  for round in earlier {
    itself = left.find_where(other => other.section == round.section)
    alike = left.find_where(other => other.driver is not none and other.driver == round.driver)
    if (itself else alike) is some(at) and left.remove(at).name != round.name { return false }
  }

  true
}

fn Model.holds(self, condition: Condition, path: [Round]) -> Bool? {
  match condition {
    :equals(id, value) => (try @facts([id], path)).any(fact => fact.value == value)
    :includes(id, item) => (try @facts([id], path)).any(f => f.value is :items(xs) and xs.has(item))
    :at_least(id, least) => (try @facts([id], path)).any(f => f.value is :number(n) and n >= least)
    :custom(ids, passes) => {
      _ = try @settled(ids, path)
      passes(ids.flat_map(id => @facts([id], path) else panic("it's settled")))
    }
    :all_of(parts) => @holds(:none_of(parts.map(part => Condition.none_of([part]))), path)
    :none_of(parts) => not try @holds(:any_of(parts), path)
    :any_of(parts) => {
      outcomes = parts.map(part => @holds(part, path))
      if outcomes.has(true) { true } else if outcomes.has(none) { none } else { false }
    }
  }
}

fn Model.facts(self, ids: List<Text>, path: [Round]) -> List<Fact>? {
  (try @settled(ids, path)).map(fact_of)
}

fn Model.visit_at(self, place: Place) -> Visit? { @visits.first_where(v => v.place == place) }

// Returns the latest answer from each context, in the order that the contexts first came up, and
// those that a correction has superseded.
fn Model.stored(self, place: Place) -> List<Entry> {
  var entries = List<Entry>()
  for entry in @log.filter(entry => entry.place == place) {
    match entries.find_where(earlier => earlier.context == entry.context) {
      some(at) if not entry.is_superseded => entries[at] = entry
      else => entries.push(entry)
    }
  }

  entries
}

fn Model.fitting(self, place: Place, kind: Kind) -> List<Entry> {
  @stored(place).filter(entry => fits(kind, entry.value))
}

fn bare(entry: Entry) -> Entry { Entry { ..entry, is_superseded: false } }

// The sort is stable, so the later of two that are as near comes last.
fn Model.offer(self, visit: Visit) -> Entry? {
  if visit.value is not none { return none }
  context = try visit.context
  by_context = @fitting(visit.place, visit.kind).chunks_by(entry => entry.context)
  entries = by_context.map(alike => bare(alike[0]))
  entries.sorted_by(entry => entry.context.intersection(context).size).last()
}

fn Model.next(self) -> Place? { @visits.first_where(visit => visit.value is none)?.place }

fn Model.fate(self, place: Place) -> Fate {
  if @is_removed(place) { return :dormant }
  visit = @visit_at(place) else {
    return if @doubts.any(doubt => may_reach(doubt, place)) { :on_hold } else { :dormant }
  }

  if visit.value is not none { return :stands }
  if @fitting(place, visit.kind).is_empty() { return :unanswered }
  if visit.context is none { :on_hold } else { :needs_confirming }
}

// A place from another version of the form may have any rounds.
fn may_reach(doubt: Doubt, place: Place) -> Bool {
  next_round = place.rounds.get(doubt.path.size)?.to_int()
  doubt.id == place.question
    and doubt.path.map(round => round.name) == place.rounds.first_items(doubt.path.size)
    and (doubt.done_rounds == 0 or (next_round is some(number) and number > doubt.done_rounds))
}

fn Model.fates(self) -> Map<Place, Fate> {
  places = @visits.map(visit => visit.place) + @log.map(entry => entry.place)
  Map.of(places, place => (place, @fate(place)))
}

// Of the old model, this only looks at the visits.
fn expected_preview(
  before: Model,
  old_fates: Map<Place, Fate>,
  after: Model,
  changed: [Place],
) -> Preview {
  var preview = Preview { next: after.next(), is_route_known: after.doubts.is_empty() }
  for place, fate in after.fates() {
    was = old_fates.get(place)
    is_same_context = before.visit_at(place)?.context == after.visit_at(place)?.context
    joins_route = before.visit_at(place) is none and after.visit_at(place) is not none
    match fate {
      _ if changed.has(place) => {}
      :stands => if was != :stands or not is_same_context { preview.restored.push(place) }
      :on_hold if joins_route => preview.on_hold.push(place)
      _ if was == fate => {}
      :unanswered => preview.to_answer.push(place)
      :needs_confirming => preview.to_confirm.push(place)
      :dormant => preview.dormant.push(place)
      :on_hold => if was != :dormant { preview.on_hold.push(place) }
    }
  }

  preview
}

// Edits

fn Model.is_removed(self, place: Place) -> Bool {
  var depth = 0
  for name in place.rounds {
    is_item = @homes.get(place.question)?.get(depth)?.style == :for_each
    if name.starts_with("removed") and not is_item { return true }
    depth += 1
  }

  false
}

// The sections that go with the rounds of a place, or of a name for an "add another" section.
fn path_of(home: [Loop], rounds: [Text]) -> List<Round> {
  List.filled_by(rounds.size, depth => {
    driver = if home[depth].style == :while_yes { none } else { some(home[depth].id) }
    Round { section: home[depth].section, driver, name: rounds[depth] }
  })
}

// A change to the rounds that one answer drives. A name that isn't in `names` stays.
data Shuffle { section: Place, names: Map<Text, Text> }

// `extra` is 1 if the place names an "add another" section, and so lacks its last round.
fn Model.shuffled(self, shuffle: Shuffle, place: Place, extra: Int = 0) -> Place {
  home = @homes.get(place.question) else return place
  if home.size != place.rounds.size + extra { return place }
  own = path_of(
    @homes.get(shuffle.section.question) else panic("it's asked"),
    shuffle.section.rounds,
  )
  path = path_of(home, place.rounds)
  rounds = List.filled_by(path.size, depth => {
    is_driven = home[depth].id == shuffle.section.question and agree(own, path[..depth])
    if is_driven and shuffle.names.get(path[depth].name) is some(name) {
      name
    } else {
      path[depth].name
    }
  })

  Place { question: place.question, rounds }
}

fn Model.shuffled_fact(self, shuffle: Shuffle, fact: Fact) -> Fact {
  var value = fact.value
  is_list = @loop_of(shuffle.section)?.style == :for_each and fact.place == shuffle.section
  if is_list and fact.value is :items(items) {
    value = :items(items.map(item => copy shuffle.names.get(item) else item))
  }

  Fact { place: @shuffled(shuffle, fact.place), value }
}

fn Model.shuffled_context(self, shuffle: Shuffle, context: Set<Fact>) -> Set<Fact> {
  Set.of(context.map(fact => @shuffled_fact(shuffle, fact)))
}

// The visits only get their new names, and have to be walked again.
fn Model.after_shuffle(self, shuffle: Shuffle) -> Model {
  log = @log.map(entry => {
    fact = @shuffled_fact(shuffle, Fact { place: entry.place, value: entry.value })
    Entry {
      ..entry,
      place: fact.place,
      value: fact.value,
      context: @shuffled_context(shuffle, entry.context),
    }
  })

  removals = @removals.map(removal => {
    Removal {
      ..removal,
      section: @shuffled(shuffle, removal.section, if removal.is_add_another { 1 } else { 0 }),
    }
  })

  visits = @visits.map(visit => Visit {
    ..visit,
    place: @shuffled(shuffle, visit.place),
    context: visit.context.map(context => @shuffled_context(shuffle, context)),
  })

  Model { ..self, log, removals, visits }
}

fn Model.loop_of(self, section: Place) -> Loop? {
  found = try @loops.first_where(each => each.id == section.question)
  depth = (try @homes.get(found.id)).size - if found.style == :while_yes { 1 } else { 0 }
  if section.rounds.size == depth { found } else { none }
}

fn yes_no_of(section: Place, round: Int) -> Place {
  Place { question: section.question, rounds: section.rounds + ["{round}"] }
}

// Returns the entry that answering would log, or none if it would be refused.
fn Model.answer(self, place: Place, value: Value) -> Entry? {
  visit = try @visit_at(place)
  if fits(visit.kind, value) { Entry { place, context: try visit.context, value } } else { none }
}

fn Model.last_round(self, section: Place, found: Loop) -> Int? {
  if found.style == :times {
    return if @visit_at(section)?.value is some(:number(count)) { count } else { none }
  }

  @laps.count(path => {
    path.last()?.section == found.section
      and path.map(round => round.name).starts_with(section.rounds)
  })
}

// Whether a round from this one on is on the route, or has an answer on hold.
fn Model.goes_as_far(self, section: Place, found: Loop, first: Int) -> Bool {
  (@last_round(section, found) else 0) >= first or @has_on_hold(section, first)
}

fn Model.has_on_hold(self, section: Place, first: Int) -> Bool {
  later = Shuffle { section, names: Map.of(numbers_from(first), n => ("{n}", "later")) }
  @log.any(entry => @shuffled(later, entry.place) != entry.place and @fate(entry.place) == :on_hold)
}

// No test has anywhere near so many rounds.
fn numbers_from(first: Int) -> List<Int> { List.filled_by(100, index => first + index) }

// What an edit does. `replies` are the answers that it gives first, and `own` is for a returning
// round's yes/no.
data Plan {
  shuffle: Shuffle,
  removals: List<Removal>,
  replies: List<Entry> = [],
  own: Fact? = none,
}

// Returns none if the edit is refused outright.
fn Model.plan(self, change: Edit) -> Plan? {
  match change {
    :remove(section, number) => @plan_removal(section, number)
    :put_back(section) => @plan_return(section)
    :rename(list, item, new_name) => @plan_renaming(list, item, new_name)
    :correct(_, _) => panic("a correction moves no rounds, so it needs no plan")
  }
}

fn Model.plan_removal(self, section: Place, number: Int) -> Plan? {
  found = try @loop_of(section)
  if found.style == :for_each { return none }
  last = try @last_round(section, found)
  if number < 1 or number > last { return none }
  var replies = List<Entry>()
  if found.style == :times {
    replies.push(try @answer(section, :number(last - 1)))
  } else if not @goes_as_far(section, found, number + 1) {
    replies.push(try @answer(yes_no_of(section, number - 1), :yes_no(false)))
  }

  taken = @facts_stored().flat_map(fact => fact.place.rounds)
    + @removals.flat_map(removal => removal.section.rounds + [removal.name])
  name = copy try numbers_from(1).map(n => "removed #{n}").first_where(each => not taken.has(each))
  var names = Map.of(numbers_from(number), n => ("{n}", "{n - 1}"))
  names["{number}"] = name
  removal = Removal { section, is_add_another: found.style == :while_yes, number, name }
  Plan { shuffle: Shuffle { section, names }, removals: @removals + [removal], replies }
}

fn Model.plan_return(self, section: Place) -> Plan? {
  found = try @loop_of(section)
  if found.style == :for_each { return none }
  last = try @last_round(section, found)
  removal = try @removals.last_where(each => {
    each.section == section and each.is_add_another == (found.style == :while_yes)
  })

  number = if removal.number <= last { removal.number } else { last + 1 }
  var names = Map.of(numbers_from(number), n => ("{n}", "{n + 1}"))
  names[removal.name] = "{number}"
  var plan = Plan {
    shuffle: Shuffle { section, names },
    removals: @removals.filter(each => each != removal),
  }

  if found.style == :times {
    plan.replies.push(try @answer(section, :number(last + 1)))
    return plan
  }

  if number < removal.number and @has_on_hold(section, number) { return none }
  if removal.number > 1 {
    plan.replies.push(try @answer(yes_no_of(section, number - 1), :yes_no(true)))
  }

  plan.own = Fact {
    place: yes_no_of(section, number),
    value: :yes_no(@goes_as_far(section, found, number)),
  }

  plan
}

fn Model.plan_renaming(self, list: Place, item: Text, new_name: Text) -> Plan? {
  _ = try @loop_of(list)
  visit = try @visit_at(list)
  if visit.kind != :list or not (visit.value is some(:items(items)) and items.has(item)) {
    return none
  }

  // The name is in use if changing it would change anything.
  probe = Shuffle { section: list, names: Map.of_pairs([(new_name, "{new_name}!")]) }
  is_used = @facts_stored().any(fact => @shuffled_fact(probe, fact) != fact)
    or @after_shuffle(probe).removals != @removals
  if is_used { return none }
  Plan {
    shuffle: Shuffle { section: list, names: Map.of_pairs([(item, new_name)]) },
    removals: @removals,
  }
}

// The log also has the values that have been replaced, which aren't stored.
fn Model.facts_stored(self) -> List<Fact> {
  Set.of(@log.map(entry => entry.place))
    .keys()
    .flat_map(place => @stored(place))
    .flat_map(entry => {
      entry.context.keys() + [Fact { place: entry.place, value: entry.value }]
    })
}

// Returns the model after an edit, and the edit's preview, or none if it's refused.
fn Model.edited(self, steps: [Step], change: Edit) -> (Model, Preview)? {
  plan = try @plan(change)
  moved =
    Model { ..self, log: @log + plan.replies, removals: plan.removals }.after_shuffle(plan.shuffle)
  var after = replayed(steps, moved.log, moved.removals)
  var changed = plan.replies.map(entry => entry.place)
  if plan.own is some(own)
      and after.visit_at(own.place)?.value is some(value)
      and value != own.value {
    reply = after.answer(own.place, own.value) else panic("it stands")
    replied = replayed(steps, after.log + [reply], after.removals)
    own_round = Shuffle {
      ..plan.shuffle,
      names: Map.of_pairs([(copy try own.place.rounds.last(), "own")]),
    }

    hides_own = after.log.any(entry => {
      @shuffled(own_round, entry.place) != entry.place
        and after.fate(entry.place) != :dormant
        and replied.fate(entry.place) == :dormant
    })

    if own.value == :yes_no(false) and hides_own { return none }
    after = replied
    changed.push(own.place)
  }

  old_fates = Map.of_pairs(@fates().map((place, fate) => (@shuffled(plan.shuffle, place), fate)))
  gone = old_fates.keys().filter(place => @is_removed(place))
  taken_away = @fates().keys().filter(place => {
    not @stored(place).is_empty()
      and not @is_removed(place)
      and gone.has(@shuffled(plan.shuffle, place))
  })

  preview = expected_preview(moved, old_fates, after, changed + gone)
  (after, Preview { ..preview, taken_away })
}

// Corrections

data Respelling { wrong: Fact, right: Fact }

fn Respelling.fact(self, fact: Fact) -> Fact {
  if fact == @wrong { @right } else { fact }
}

fn Respelling.context(self, context: Set<Fact>) -> Set<Fact> {
  Set.of(context.map(fact => @fact(fact)))
}

// Returns the model after a correction, its preview, and the places where it would bring two
// different answers into one context. It returns none if there's no text to correct.
fn Model.corrected(self, steps: [Step], place: Place, text: Str) -> (Model, Preview, List<Place>)? {
  standing = try @visit_at(place)
  if standing.kind != :text or standing.value is none { return none }
  mend = Respelling { wrong: fact_of(standing), right: Fact { place, value: :text(text) } }
  places = Set.of(@log.map(entry => entry.place)).keys()
  log = if mend.wrong == mend.right {
    @log
  } else {
    places.flat_map(each => @respelled(mend, each))
  }

  after = replayed(steps, log, @removals)
  visits = @visits.map(visit => Visit { ..visit, context: visit.context.map(c => mend.context(c)) })
  preview = expected_preview(Model { visits }, @fates(), after, [place])
  (after, preview, places.filter(each => @clashes(mend, each)))
}

fn Model.clashes(self, mend: Respelling, place: Place) -> Bool {
  entries = @stored(place).filter(entry => not entry.is_superseded)
  entries.any(one => entries.any(other => {
    mend.context(one.context) == mend.context(other.context)
      and mend.fact(Fact { place, value: one.value })
        != mend.fact(Fact { place, value: other.value })
  }))
}

// Returns what's stored at a place after a correction. Where answers clash, it's what an earlier
// release stored.
fn Model.respelled(self, mend: Respelling, place: Place) -> List<Entry> {
  stored = @stored(place)
  var entries = List<Entry>()
  for entry in stored {
    context = mend.context(entry.context)
    rivals = stored.filter(other => mend.context(other.context) == context)
    own_context = @basis_in(entry.context, mend.wrong.place)
    own = @stored(mend.wrong.place).first_where(each => each.context == own_context)?.value
    spelling = if own == mend.wrong.value { mend.wrong } else { mend.right }
    if entry != (rivals.first_where(rival => rival.context.has(spelling)) else rivals[0]) {
      continue
    }

    values = ([entry] + rivals).map(each => mend.fact(Fact { place, value: each.value }).value)
    for index, value in Set.of(values).keys() {
      entries.push(Entry { place, context, value, is_superseded: index > 0 })
    }
  }

  entries
}

// Returns those of a context's answers that a place depends on, directly or through others.
fn Model.basis_in(self, context: Set<Fact>, place: Place) -> Set<Fact> {
  ids = @depends_on.get(place.question) else panic("it's asked")
  path = @path_at(place) else panic("it's asked")
  direct = context.keys().filter(fact => {
    ids.has(fact.place.question) and @path_at(fact.place) is some(earlier) and agree(earlier, path)
  })

  Set.of(direct + direct.flat_map(fact => @basis_in(context, fact.place).keys()))
}

fn Model.path_at(self, place: Place) -> List<Round>? {
  home = try @homes.get(place.question)
  if home.size == place.rounds.size { path_of(home, place.rounds) } else { none }
}

// Comparing an interview with the model

fn entry_of(place: Place, answer: Answer) -> Entry {
  Entry { place, context: Set.of(answer.context), value: answer.value }
}

fn offer_at(stop: Stop) -> Entry? {
  if stop.status is :needs_confirming(offer) { entry_of(stop.place, offer) } else { none }
}

fn expect_agreement(interview: Interview, model: Model) {
  expect interview.stops().map(stop => stop.place) == model.visits.map(visit => visit.place)
  expect interview.is_route_known() == model.doubts.is_empty()
  expect interview.next()?.place == model.next()
  for index, stop in interview.stops() {
    visit = model.visits[index]
    expect stop.context
      == visit.context.map(context => context.keys().sorted_by(fact => fact.place))
    expect interview.stop(stop.place) == stop
    expect stop.status.value() == visit.value and interview.value(stop.place) == visit.value
    expect (stop.status == :waiting) == (visit.context is none)
    expect offer_at(stop) == model.offer(visit)
  }

  fates = model.fates()
  expect interview.fates().entry_list() == fates.entry_list()
  for place, _ in fates {
    expect interview.stored(place).map(answer => entry_of(place, answer))
      == model.stored(place).map(bare)
  }

  if model.next() is none {
    expect model.doubts.is_empty() and interview.submit() == model.visits.map(fact_of)
  } else {
    expect interview.submit() fails _
  }
}

// Answers, changes or confirms something, in both the interview and the model.
fn take_turn(edit rng: Rng, steps: [Step], edit interview: Interview, edit model: Model) {
  // The next question is never waiting, and any other that isn't can be answered too.
  open = interview.stops().filter(stop => stop.status != :waiting)
  stop = copy if interview.next() is some(next) and rng.below(3) > 0 {
    next
  } else {
    open[rng.below(open.size)]
  }

  var value = random_value(edit rng, stop.question.kind)
  is_confirming = stop.status is :needs_confirming(_) and rng.below(2) == 0
  if is_confirming and stop.status is :needs_confirming(offer) { value = offer.value }
  preview = interview.preview(stop.place, value)
  if is_confirming { interview.confirm(stop.place) } else { interview.answer(stop.place, value) }

  value = tidied(stop.question.kind, value)
  context = model.visit_at(stop.place)?.context else panic("the question can be asked")
  after = replayed(steps, model.log + [Entry { place: stop.place, context, value }], model.removals)
  expect preview == expected_preview(model, model.fates(), after, [stop.place])
  expect_agreement(interview, after)
  model = after
}

// Most of these name a section that's on the route, or one that has a removed round.
fn random_edit(edit rng: Rng, model: Model) -> Edit? {
  if rng.below(3) == 0 and rng.choice(model.removals) is some(removal) {
    return :put_back(removal.section)
  }

  found = copy try rng.choice(model.loops)
  places = model.fates().keys().filter(place => place.question == found.id)
  var section = copy rng.choice(places) else Place { question: found.id }
  if found.style == :while_yes { _ = section.rounds.pop() }
  if rng.below(12) == 0 { return :put_back(section) }
  if (found.style == :for_each) == (rng.below(12) == 0) {
    return :remove(section, 1 + rng.below(3))
  }

  names: List<Text> = ["x", "y", "z", "1"]
  :rename(section, names[rng.below(3)], names[rng.below(4)])
}

// Tries an edit in both the interview and the model, and that it can be undone at once.
fn try_edit(edit rng: Rng, steps: [Step], edit interview: Interview, edit model: Model) {
  change = random_edit(edit rng, model) else return
  before = interview
  (after, preview) = model.edited(steps, change) else {
    expect interview.preview_edit(change) fails _
    expect interview.apply(change) fails _
    return expect_same(interview, before)
  }

  expect interview.preview_edit(change) == preview
  interview.apply(change)
  expect_agreement(interview, after)
  model = after

  var undone = copy interview
  match change {
    :remove(section, _) => undone.apply(:put_back(section))
    :rename(list, item, new_name) => undone.apply(:rename(list, new_name, item))
    :put_back(_) | :correct(_, _) => return
  }

  expect_same(undone, before)
}

// Tries a correction in both the interview and the model. Most are to a text that's also answered.
fn try_correction(edit rng: Rng, steps: [Step], edit interview: Interview, edit model: Model) {
  places = model.fates().keys()
  place = places[rng.below(places.size)]
  text = ["x", "y", "x", "y", "z"][rng.below(5)]
  (after, preview, clashes) = model.corrected(steps, place, text) else {
    before = interview
    expect interview.preview_edit(:correct(place, text)) fails _
    expect interview.apply(:correct(place, text)) fails _
    return expect_same(interview, before)
  }

  if clashes.first() is some(first) {
    expect_refused(interview, :correct(place, text), :answers_clash(first))

    // Carrying on from an earlier release's save puts superseded answers to the test.
    if rng.below(2) == 0 { return }
    interview = Interview.resume(Form(steps), with_answers_of(after, interview.memory))
  } else {
    expect interview.preview_edit(:correct(place, text)) == preview
    interview.apply(:correct(place, text))
  }

  expect interview.value(place) == :text(text)
  expect_agreement(interview, after)
  model = after
}

data Saved is Json { answers: Map<Place, List<Answer>>, removed: json.RawJson }

fn with_answers_of(model: Model, memory: Memory) -> Memory {
  var saved = json.decode<Saved>(json.encode(memory))
  for place in saved.answers.keys() {
    saved.answers[place] = model.stored(place).map(entry => {
      Answer { value: entry.value, context: entry.context.keys().sorted_by(fact => fact.place) }
    })
  }

  json.decode(json.encode(saved))
}

fn reloaded(steps: [Step], interview: Interview) -> Interview {
  Interview.resume(Form(steps), json.decode(json.encode(interview.memory)))
}

test "an interview agrees with the model, whatever is answered, changed or confirmed" (seed: u32) {
  set_time_limit(120s)
  steps = random_steps(seed)
  var rng = random.new(Int(seed) + 1), interview = Interview(Form(steps))
  var model = replayed(steps, [])
  for _ in 0..40 { take_turn(edit rng, steps, edit interview, edit model) }
}

test "an interview agrees with the model, where many sections have the same driver" (seed: u32) {
  set_time_limit(120s)
  steps = random_household(seed)
  var rng = random.new(Int(seed) + 1), interview = Interview(Form(steps))
  var model = replayed(steps, [])
  for _ in 0..40 { take_turn(edit rng, steps, edit interview, edit model) }
}

test "an interview agrees with the model, as it's saved and resumed under revised forms" (
  seed: u32,
) {
  set_time_limit(120s)
  var rng = random.new(Int(seed) + 1), interview = Interview(Form([])), model = Model {}
  for version in [0, 1, 2, 0] {
    steps = random_steps(seed, version)
    interview = reloaded(steps, interview)
    model = replayed(steps, model.log)
    expect_agreement(interview, model)
    for _ in 0..12 { take_turn(edit rng, steps, edit interview, edit model) }
    expect reloaded(steps, interview) == interview
  }
}

test "edits agree with the model, and can be undone" (seed: u32, is_household: Bool) {
  set_time_limit(120s)
  steps = if is_household { random_household(seed, most_cars: 3) } else { random_steps(seed) }
  var rng = random.new(Int(seed) + 1), interview = Interview(Form(steps))
  var model = replayed(steps, [])
  for turn in 0..40 {
    take_turn(edit rng, steps, edit interview, edit model)
    if turn >= 10 { try_edit(edit rng, steps, edit interview, edit model) }
  }
}

test "edits agree with the model, as the interview is saved and resumed under revised forms" (
  seed: u32,
) {
  set_time_limit(120s)
  var rng = random.new(Int(seed) + 1), interview = Interview(Form([])), model = Model {}
  for version in [0, 1, 2, 0] {
    steps = random_steps(seed, version)
    interview = reloaded(steps, interview)
    model = replayed(steps, model.log, model.removals)
    expect_agreement(interview, model)
    for _ in 0..12 {
      take_turn(edit rng, steps, edit interview, edit model)
      try_edit(edit rng, steps, edit interview, edit model)
    }
  }
}

test "corrections agree with the model, among other edits and under revised forms" (seed: u32) {
  set_time_limit(120s)
  var rng = random.new(Int(seed) + 1), interview = Interview(Form([])), model = Model {}
  for version in [0, 0, 1, 0] {
    steps = random_texts(seed, version)
    interview = reloaded(steps, interview)
    model = replayed(steps, model.log, model.removals)
    expect_agreement(interview, model)
    for _ in 0..3 {
      for _ in 0..6 { take_turn(edit rng, steps, edit interview, edit model) }
      try_edit(edit rng, steps, edit interview, edit model)
      for _ in 0..2 { try_correction(edit rng, steps, edit interview, edit model) }
    }
  }
}

test "any answer can be changed and changed back, at any point" (seed: u32) {
  set_time_limit(120s)
  var rng = random.new(Int(seed) + 1), interview = Interview(Form(random_steps(seed)))
  for _ in 0..40 {
    open = interview.stops().filter(stop => stop.status != :waiting)
    stop = open[rng.below(open.size)]
    if stop.status is :stands(original) {
      before = interview
      interview.answer(stop.place, random_value(edit rng, stop.question.kind))
      interview.answer(stop.place, original)
      expect interview == before
    }

    interview.answer(stop.place, random_value(edit rng, stop.question.kind))
  }
}
