// A slow model of an interview. It logs every answer, and walks the steps as they were written,
// searching plain lists. Like the rest of the model, it calls nothing of the package's.

import ../../retrace { Condition, Fact, Fate, Kind, Place, Preview, Question, Step, Value }

pub data Entry { place: Place, context: Set<Fact>, value: Value, is_superseded: Bool = false }

// `section` is the path to the section's step in the form. A `while_yes` has no `driver` to share.
pub data Round { section: Text, driver: Text?, name: Text }

pub data Visit { place: Place, path: List<Round>, context: Set<Fact>?, value: Value?, kind: Kind }

// A question that may yet be asked somewhere within `path`, but not in the rounds that are done.
data Doubt { id: Text, path: List<Round>, done_rounds: Int }

// `section` is as the caller names it.
pub data Removal { section: Place, is_add_another: Bool, number: Int, name: Text }

// A repeated section as it's written. `id` is that of its count, list or yes/no.
pub data Loop { section: Text, id: Text, style: Style }

pub type Style = for_each | times | while_yes

pub data Model {
  log: List<Entry> = [],
  removals: List<Removal> = [],
  visits: List<Visit> = [],
  doubts: List<Doubt> = [],
  is_route_known: Bool = true,  // An undecided block that has no steps leaves no doubt in the list.
  laps: List<List<Round>> = [],  // The path of each round of a `while_yes` that's on the route.
  loops: List<Loop> = [],
  homes: Map<Text, List<Loop>> = Map(),  // The sections around each question.
  depends_on: Map<Text, List<Text>> = Map(),
}

pub fn replayed(steps: [Step], log: [Entry], removals: [Removal] = []) -> Model {
  var model = Model { log, removals }
  model.survey(steps, "", [])
  model.walk(steps, "", [])
  model
}

fn Model.survey(edit self, steps: [Step], address: Str, around: List<Loop>) {
  for index, step in steps {
    here = "{address}/{index}"
    match step {
      :ask(question) => {
        @homes[question.id] = around
        @depends_on[question.id] = question.depends_on
      }
      :when(_, body) => @survey(body, "{here}y", around)
      :either(_, body, otherwise) => {
        @survey(body, "{here}y", around)
        @survey(otherwise, "{here}n", around)
      }
      :for_each(id, body) | :times(id, body) | :while_yes(id, body) => {
        style: Style = match step {
          :times(_, _) => :times
          :while_yes(_, _) => :while_yes
          else => :for_each
        }

        @loops.push(Loop { section: here, id, style })
        @survey(body, here, around + [Loop { section: here, id, style }])
      }
    }
  }
}

fn Model.walk(edit self, steps: [Step], address: Str, path: List<Round>) {
  for index, step in steps {
    here = "{address}/{index}"
    match step {
      :ask(question) => @visit(question, path)
      :when(condition, body) => @branch(condition, body, [], here, path)
      :either(condition, body, otherwise) => @branch(condition, body, otherwise, here, path)
      :for_each(id, body) | :times(id, body) => match @round_names(id, path) {
        some(names) => for name in names {
          @walk(body, here, path + [Round { section: here, driver: id, name }])
        }
        none => @doubt(body, path)
      }
      :while_yes(id, body) => @go_round(id, body, here, path)
    }
  }
}

fn Model.branch(
  edit self,
  condition: Condition,
  body: [Step],
  otherwise: [Step],
  here: Str,
  path: List<Round>,
) {
  match @holds(condition, path) {
    some(true) => @walk(body, "{here}y", path)
    some(false) => @walk(otherwise, "{here}n", path)
    none => @doubt(body + otherwise, path)
  }
}

fn Model.round_names(self, id: Str, path: [Round]) -> List<Text>? {
  [visit] = try @settled([id], path) else return []
  match visit.value {
    some(:number(count)) => List.filled_by(count, index => "{index + 1}")
    some(:items(items)) => match visit.kind {
      :many_of(options) => items.sorted_by(item => options.find(item) else panic("it fits"))
      else => items
    }
    else => panic("only a number or items can drive a section")
  }
}

fn Model.go_round(edit self, id: Str, body: [Step], section: Str, path: List<Round>) {
  var done = 0
  loop {
    inside = path + [Round { section, driver: none, name: "{done + 1}" }]
    @laps.push(inside)
    @walk(body, section, inside)
    done += 1
    more = @holds(:equals(id, :yes_no(true)), inside) else return @doubt(body, path, done)
    if not more { return }
  }
}

fn Model.doubt(edit self, steps: [Step], path: [Round], done_rounds: Int = 0) {
  @is_route_known = false
  for step in steps {
    match step {
      :ask(question) => @doubts.push(Doubt { id: question.id, path, done_rounds })
      :either(_, body, otherwise) => @doubt(body + otherwise, path, done_rounds)
      :when(_, body) | :for_each(_, body) | :times(_, body) | :while_yes(_, body) => {
        @doubt(body, path, done_rounds)
      }
    }
  }
}

fn Model.visit(edit self, question: Question, path: [Round]) {
  place = Place { question: question.id, rounds: path.map(round => round.name) }
  context = @settled(question.depends_on, path).map(visits => {
    Set.of(
      visits.flat_map(visit => (visit.context else panic("it stands")).keys() + [fact_of(visit)])
    )
  })

  tidy = @fitting(place, question.kind).filter(e => e.value == tidied(question.kind, e.value))
  value = tidy.first_where(entry => entry.context == context and not entry.is_superseded)?.value
  @visits.push(Visit { place, path, context, value, kind: question.kind })
}

// Only values that some version of a form took are logged, so no list has an item twice.
pub fn fits(kind: Kind, value: Value) -> Bool {
  match value {
    :yes_no(_) => kind == :yes_no
    :number(number) => kind is :number(low, high) and low <= number <= high
    :text(text) => kind == :text or (kind is :one_of(options) and options.has(text))
    :items(items) => kind == :list or (kind is :many_of(options) and items.all(i => options.has(i)))
  }
}

pub fn tidied(kind: Kind, value: Value) -> Value {
  if kind is :many_of(_) and value is :items(items) { :items(items.sorted()) } else { value }
}

pub fn fact_of(visit: Visit) -> Fact {
  Fact { place: visit.place, value: visit.value else panic("it stands") }
}

// Returns the visits to these questions that are in the path's own round of each matched section.
fn Model.settled(self, ids: List<Text>, path: [Round]) -> List<Visit>? {
  if @doubts.any(doubt => ids.has(doubt.id) and agree(doubt.path, path)) { return none }
  visits = @visits.filter(visit => ids.has(visit.place.question) and agree(visit.path, path))
  if visits.any(visit => visit.value is none) { none } else { visits }
}

// Each earlier section is matched with itself, or else with the outermost one that's left of those
// with its driver.
pub fn agree(earlier: [Round], later: [Round]) -> Bool {
  var left = copy later
  for round in earlier {
    itself = left.find_where(other => other.section == round.section)
    alike = left.find_where(other => other.driver is not none and other.driver == round.driver)
    if (itself else alike) is some(at) and left.remove(at).name != round.name { return false }
  }

  true
}

fn Model.holds(self, condition: Condition, path: [Round]) -> Bool? {
  match condition {
    :equals(id, value) => (try @facts([id], path)).any(fact => fact.value == value)
    :includes(id, item) => (try @facts([id], path)).any(f => f.value is :items(xs) and xs.has(item))
    :at_least(id, least) => (try @facts([id], path)).any(f => f.value is :number(n) and n >= least)
    :custom(ids, passes) => {
      _ = try @settled(ids, path)
      passes(ids.flat_map(id => @facts([id], path) else panic("it's settled")))
    }
    :all_of(parts) => @holds(:none_of(parts.map(part => Condition.none_of([part]))), path)
    :none_of(parts) => not try @holds(:any_of(parts), path)
    :any_of(parts) => {
      outcomes = parts.map(part => @holds(part, path))
      if outcomes.has(true) { true } else if outcomes.has(none) { none } else { false }
    }
  }
}

fn Model.facts(self, ids: List<Text>, path: [Round]) -> List<Fact>? {
  (try @settled(ids, path)).map(fact_of)
}

pub fn Model.visit_at(self, place: Place) -> Visit? { @visits.first_where(v => v.place == place) }

// Returns the latest answer from each context, in the order that the contexts first came up, and
// those that a correction has superseded.
pub fn Model.stored(self, place: Place) -> List<Entry> {
  var entries = List<Entry>()
  for entry in @log.filter(entry => entry.place == place) {
    match entries.find_where(earlier => earlier.context == entry.context) {
      some(at) if not entry.is_superseded => entries[at] = entry
      else => entries.push(entry)
    }
  }

  entries
}

fn Model.fitting(self, place: Place, kind: Kind) -> List<Entry> {
  @stored(place).filter(entry => fits(kind, entry.value))
}

pub fn bare(entry: Entry) -> Entry { Entry { ..entry, is_superseded: false } }

// The sort is stable, so the later of two that are as near comes last.
pub fn Model.offer(self, visit: Visit) -> Entry? {
  if visit.value is not none { return none }
  context = try visit.context
  by_context = @fitting(visit.place, visit.kind).chunks_by(entry => entry.context)
  entries = by_context.map(alike => bare(alike[0]))
  entries.sorted_by(entry => entry.context.intersection(context).size).last()
}

pub fn Model.next(self) -> Place? { @visits.first_where(visit => visit.value is none)?.place }

pub fn Model.fate(self, place: Place) -> Fate {
  if @is_removed(place) { return :dormant }
  visit = @visit_at(place) else {
    return if @doubts.any(doubt => may_reach(doubt, place)) { :on_hold } else { :dormant }
  }

  if visit.value is not none { return :stands }
  if @fitting(place, visit.kind).is_empty() { return :unanswered }
  if visit.context is none { :on_hold } else { :needs_confirming }
}

// A place from another version of the form may have any rounds.
fn may_reach(doubt: Doubt, place: Place) -> Bool {
  next_round = place.rounds.get(doubt.path.size)?.to_int()
  doubt.id == place.question
    and doubt.path.map(round => round.name) == place.rounds.first_items(doubt.path.size)
    and (doubt.done_rounds == 0 or (next_round is some(number) and number > doubt.done_rounds))
}

pub fn Model.fates(self) -> Map<Place, Fate> {
  places = @visits.map(visit => visit.place) + @log.map(entry => entry.place)
  Map.of(places, place => (place, @fate(place)))
}

// Of the old model, this only looks at the visits.
pub fn expected_preview(
  before: Model,
  old_fates: Map<Place, Fate>,
  after: Model,
  changed: [Place],
) -> Preview {
  var preview = Preview { next: after.next(), is_route_known: after.is_route_known }
  for place, fate in after.fates() {
    was = old_fates.get(place)
    is_same_context = before.visit_at(place)?.context == after.visit_at(place)?.context
    joins_route = before.visit_at(place) is none and after.visit_at(place) is not none
    match fate {
      _ if changed.has(place) => {}
      :stands => if was != :stands or not is_same_context { preview.restored.push(place) }
      :on_hold if joins_route => preview.on_hold.push(place)
      _ if was == fate => {}
      :unanswered => preview.to_answer.push(place)
      :needs_confirming => preview.to_confirm.push(place)
      :dormant => preview.dormant.push(place)
      :on_hold => if was != :dormant { preview.on_hold.push(place) }
    }
  }

  preview
}

pub fn Model.is_removed(self, place: Place) -> Bool {
  var depth = 0
  for name in place.rounds {
    is_item = @homes.get(place.question)?.get(depth)?.style == :for_each
    if name.starts_with("removed") and not is_item { return true }
    depth += 1
  }

  false
}

// The sections that go with the rounds of a place, or of a name for an "add another" section.
pub fn path_of(home: [Loop], rounds: [Text]) -> List<Round> {
  List.filled_by(rounds.size, depth => {
    driver = if home[depth].style == :while_yes { none } else { some(home[depth].id) }
    Round { section: home[depth].section, driver, name: rounds[depth] }
  })
}
