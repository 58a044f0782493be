// Compares interviews on random forms with a slow model. The model logs every answer, and walks the
// steps as they were written, searching plain lists. It calls nothing of the package's.

import json
import random { Rng }
import ../retrace {
  Answer, Condition, Fact, Fate, Form, Interview, Kind, Place, Preview, Question, Step, Stop, Value,
}
import ./random_forms { random_household, random_steps, random_value }

data Entry { place: Place, context: Set<Fact>, value: Value }

// `section` is the path to the section's step in the form. A `while_yes` has no `driver` to share.
data Round { section: Text, driver: Text?, name: Text }

data Visit { place: Place, path: List<Round>, context: Set<Fact>?, value: Value?, kind: Kind }

// A question that may yet be asked somewhere within `path`, but not in the rounds that are done.
data Doubt { id: Text, path: List<Round>, done_rounds: Int }

type Model { log: List<Entry> = [], visits: List<Visit> = [], doubts: List<Doubt> = [] }

fn replayed(steps: [Step], log: [Entry]) -> Model {
  var model = Model { log }
  model.walk(steps, "", [])
  model
}

fn Model.walk(edit self, steps: [Step], address: Str, path: List<Round>) {
  for index, step in steps {
    here = "{address}/{index}"
    match step {
      :ask(question) => @visit(question, path)
      :when(condition, body) => @branch(condition, body, [], here, path)
      :either(condition, body, otherwise) => @branch(condition, body, otherwise, here, path)
      :for_each(id, body) | :times(id, body) => match @round_names(id, path) {
        some(names) => for name in names {
          @walk(body, here, path + [Round { section: here, driver: id, name }])
        }
        none => @doubt(body, path)
      }
      :while_yes(id, body) => @go_round(id, body, here, path)
    }
  }
}

fn Model.branch(
  edit self,
  condition: Condition,
  body: [Step],
  otherwise: [Step],
  here: Str,
  path: List<Round>,
) {
  match @holds(condition, path) {
    some(true) => @walk(body, "{here}y", path)
    some(false) => @walk(otherwise, "{here}n", path)
    none => @doubt(body + otherwise, path)
  }
}

fn Model.round_names(self, id: Str, path: [Round]) -> List<Text>? {
  [visit] = try @settled([id], path) else return []
  match visit.value {
    some(:number(count)) => List.filled_by(count, index => "{index + 1}")
    some(:items(items)) => match visit.kind {
      :many_of(options) => items.sorted_by(item => options.find(item) else panic("it fits"))
      else => items
    }
    else => panic("only a number or items can drive a section")
  }
}

fn Model.go_round(edit self, id: Str, body: [Step], section: Str, path: List<Round>) {
  var done = 0
  loop {
    inside = path + [Round { section, driver: none, name: "{done + 1}" }]
    @walk(body, section, inside)
    done += 1
    more = @holds(:equals(id, :yes_no(true)), inside) else return @doubt(body, path, done)
    if not more { return }
  }
}

fn Model.doubt(edit self, steps: [Step], path: [Round], done_rounds: Int = 0) {
  for step in steps {
    match step {
      :ask(question) => @doubts.push(Doubt { id: question.id, path, done_rounds })
      :either(_, body, otherwise) => @doubt(body + otherwise, path, done_rounds)
      :when(_, body) | :for_each(_, body) | :times(_, body) | :while_yes(_, body) => {
        @doubt(body, path, done_rounds)
      }
    }
  }
}

fn Model.visit(edit self, question: Question, path: [Round]) {
  place = Place { question: question.id, rounds: path.map(round => round.name) }
  context = @settled(question.depends_on, path).map(visits => {
    Set.of(
      visits.flat_map(visit => (visit.context else panic("it stands")).keys() + [fact_of(visit)])
    )
  })

  tidy = @fitting(place, question.kind).filter(e => e.value == tidied(question.kind, e.value))
  value = tidy.first_where(entry => entry.context == context)?.value
  @visits.push(Visit { place, path, context, value, kind: question.kind })
}

// Only values that some version of a form took are logged, so no list has an item twice.
fn fits(kind: Kind, value: Value) -> Bool {
  match value {
    :yes_no(_) => kind == :yes_no
    :number(number) => kind is :number(low, high) and low <= number <= high
    :text(text) => kind == :text or (kind is :one_of(options) and options.has(text))
    :items(items) => kind == :list or (kind is :many_of(options) and items.all(i => options.has(i)))
  }
}

fn tidied(kind: Kind, value: Value) -> Value {
  if kind is :many_of(_) and value is :items(items) { :items(items.sorted()) } else { value }
}

fn fact_of(visit: Visit) -> Fact {
  Fact { place: visit.place, value: visit.value else panic("it stands") }
}

// Returns the visits to these questions that are in the path's own round of each matched section.
fn Model.settled(self, ids: List<Text>, path: [Round]) -> List<Visit>? {
  if @doubts.any(doubt => ids.has(doubt.id) and agree(doubt.path, path)) { return none }
  visits = @visits.filter(visit => ids.has(visit.place.question) and agree(visit.path, path))
  if visits.any(visit => visit.value is none) { none } else { visits }
}

// Each earlier section is matched with itself, or else with the outermost one that's left of those
// with its driver.
fn agree(earlier: [Round], later: [Round]) -> Bool {
  var left = copy later
  for round in earlier {
    itself = left.find_where(other => other.section == round.section)
    alike = left.find_where(other => other.driver is not none and other.driver == round.driver)
    if (itself else alike) is some(at) and left.remove(at).name != round.name { return false }
  }

  true
}

fn Model.holds(self, condition: Condition, path: [Round]) -> Bool? {
  match condition {
    :equals(id, value) => (try @facts([id], path)).any(fact => fact.value == value)
    :includes(id, item) => (try @facts([id], path)).any(f => f.value is :items(xs) and xs.has(item))
    :at_least(id, least) => (try @facts([id], path)).any(f => f.value is :number(n) and n >= least)
    :custom(ids, passes) => {
      _ = try @settled(ids, path)
      passes(ids.flat_map(id => @facts([id], path) else panic("it's settled")))
    }
    :all_of(parts) => @holds(:none_of(parts.map(part => Condition.none_of([part]))), path)
    :none_of(parts) => not try @holds(:any_of(parts), path)
    :any_of(parts) => {
      outcomes = parts.map(part => @holds(part, path))
      if outcomes.has(true) { true } else if outcomes.has(none) { none } else { false }
    }
  }
}

fn Model.facts(self, ids: List<Text>, path: [Round]) -> List<Fact>? {
  (try @settled(ids, path)).map(fact_of)
}

fn Model.visit_at(self, place: Place) -> Visit? { @visits.first_where(v => v.place == place) }

// Returns the latest answer from each context, in the order that the contexts first came up.
fn Model.stored(self, place: Place) -> List<Entry> {
  var entries = List<Entry>()
  for entry in @log.filter(entry => entry.place == place) {
    match entries.find_where(earlier => earlier.context == entry.context) {
      some(at) => entries[at] = entry
      none => entries.push(entry)
    }
  }

  entries
}

fn Model.fitting(self, place: Place, kind: Kind) -> List<Entry> {
  @stored(place).filter(entry => fits(kind, entry.value))
}

// The sort is stable, so the later of two that are as near comes last.
fn Model.offer(self, visit: Visit) -> Entry? {
  if visit.value is not none { return none }
  context = try visit.context
  entries = @fitting(visit.place, visit.kind)
  entries.sorted_by(entry => entry.context.intersection(context).size).last()
}

fn Model.next(self) -> Place? { @visits.first_where(visit => visit.value is none)?.place }

fn Model.fate(self, place: Place) -> Fate {
  visit = @visit_at(place) else {
    return if @doubts.any(doubt => may_reach(doubt, place)) { :on_hold } else { :dormant }
  }

  if visit.value is not none { return :stands }
  if @fitting(place, visit.kind).is_empty() { return :unanswered }
  if visit.context is none { :on_hold } else { :needs_confirming }
}

// A place from another version of the form may have any rounds.
fn may_reach(doubt: Doubt, place: Place) -> Bool {
  next_round = place.rounds.get(doubt.path.size)?.to_int()
  doubt.id == place.question
    and doubt.path.map(round => round.name) == place.rounds.first_items(doubt.path.size)
    and (doubt.done_rounds == 0 or (next_round is some(number) and number > doubt.done_rounds))
}

fn Model.fates(self) -> Map<Place, Fate> {
  places = @visits.map(visit => visit.place) + @log.map(entry => entry.place)
  Map.of(places, place => (place, @fate(place)))
}

fn expected_preview(before: Model, after: Model, changed: Place) -> Preview {
  var preview = Preview { next: after.next(), is_route_known: after.doubts.is_empty() }
  old_fates = before.fates()
  for place, fate in after.fates() {
    was = old_fates.get(place)
    is_same_context = before.visit_at(place)?.context == after.visit_at(place)?.context
    joins_route = before.visit_at(place) is none and after.visit_at(place) is not none
    match fate {
      _ if place == changed => {}
      :stands => if was != :stands or not is_same_context { preview.restored.push(place) }
      :on_hold if joins_route => preview.on_hold.push(place)
      _ if was == fate => {}
      :unanswered => preview.to_answer.push(place)
      :needs_confirming => preview.to_confirm.push(place)
      :dormant => preview.dormant.push(place)
      :on_hold => if was != :dormant { preview.on_hold.push(place) }
    }
  }

  preview
}

fn entry_of(place: Place, answer: Answer) -> Entry {
  Entry { place, context: Set.of(answer.context), value: answer.value }
}

fn offer_at(stop: Stop) -> Entry? {
  if stop.status is :needs_confirming(offer) { entry_of(stop.place, offer) } else { none }
}

fn expect_agreement(interview: Interview, model: Model) {
  expect interview.stops().map(stop => stop.place) == model.visits.map(visit => visit.place)
  expect interview.is_route_known() == model.doubts.is_empty()
  expect interview.next()?.place == model.next()
  for index, stop in interview.stops() {
    visit = model.visits[index]
    expect stop.context
      == visit.context.map(context => context.keys().sorted_by(fact => fact.place))
    expect interview.stop(stop.place) == stop
    expect stop.status.value() == visit.value and interview.value(stop.place) == visit.value
    expect (stop.status == :waiting) == (visit.context is none)
    expect offer_at(stop) == model.offer(visit)
  }

  fates = model.fates()
  expect interview.fates().entry_list() == fates.entry_list()
  for place, _ in fates {
    expect interview.stored(place).map(answer => entry_of(place, answer)) == model.stored(place)
  }

  if model.next() is none {
    expect model.doubts.is_empty() and interview.submit() == model.visits.map(fact_of)
  } else {
    expect interview.submit() fails _
  }
}

// Answers, changes or confirms something, in both the interview and the model.
fn take_turn(edit rng: Rng, steps: [Step], edit interview: Interview, edit model: Model) {
  // The next question is never waiting, and any other that isn't can be answered too.
  open = interview.stops().filter(stop => stop.status != :waiting)
  stop = copy if interview.next() is some(next) and rng.below(3) > 0 {
    next
  } else {
    open[rng.below(open.size)]
  }

  var value = random_value(edit rng, stop.question.kind)
  is_confirming = stop.status is :needs_confirming(_) and rng.below(2) == 0
  if is_confirming and stop.status is :needs_confirming(offer) { value = offer.value }
  preview = interview.preview(stop.place, value)
  if is_confirming { interview.confirm(stop.place) } else { interview.answer(stop.place, value) }

  value = tidied(stop.question.kind, value)
  context = model.visit_at(stop.place)?.context else panic("the question can be asked")
  after = replayed(steps, model.log + [Entry { place: stop.place, context, value }])
  expect preview == expected_preview(model, after, stop.place)
  expect_agreement(interview, after)
  model = after
}

fn reloaded(steps: [Step], interview: Interview) -> Interview {
  Interview.resume(Form(steps), json.decode(json.encode(interview.memory)))
}

test "an interview agrees with the model, whatever is answered, changed or confirmed" (seed: u32) {
  set_time_limit(120s)
  steps = random_steps(seed)
  var rng = random.new(Int(seed) + 1), interview = Interview(Form(steps))
  var model = replayed(steps, [])
  for _ in 0..40 { take_turn(edit rng, steps, edit interview, edit model) }
}

test "an interview agrees with the model, where many sections have the same driver" (seed: u32) {
  set_time_limit(120s)
  steps = random_household(seed)
  var rng = random.new(Int(seed) + 1), interview = Interview(Form(steps))
  var model = replayed(steps, [])
  for _ in 0..40 { take_turn(edit rng, steps, edit interview, edit model) }
}

test "an interview agrees with the model, as it's saved and resumed under revised forms" (
  seed: u32,
) {
  set_time_limit(120s)
  var rng = random.new(Int(seed) + 1), interview = Interview(Form([])), model = Model {}
  for version in [0, 1, 2, 0] {
    steps = random_steps(seed, version)
    interview = reloaded(steps, interview)
    model = replayed(steps, model.log)
    expect_agreement(interview, model)
    for _ in 0..12 { take_turn(edit rng, steps, edit interview, edit model) }
    expect reloaded(steps, interview) == interview
  }
}

test "any answer can be changed and changed back, at any point" (seed: u32) {
  set_time_limit(120s)
  var rng = random.new(Int(seed) + 1), interview = Interview(Form(random_steps(seed)))
  for _ in 0..40 {
    open = interview.stops().filter(stop => stop.status != :waiting)
    stop = open[rng.below(open.size)]
    if stop.status is :stands(original) {
      before = interview
      interview.answer(stop.place, random_value(edit rng, stop.question.kind))
      interview.answer(stop.place, original)
      expect interview == before
    }

    interview.answer(stop.place, random_value(edit rng, stop.question.kind))
  }
}
