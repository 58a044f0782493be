// The model of correcting a spelling.

import ../../retrace { Fact, Place, Preview, Step, Value }
import ./route { Entry, Model, Round, Visit, agree, expected_preview, fact_of, path_of, replayed }

pub data Respelling { wrong: Fact, right: Fact }

fn Respelling.fact(self, fact: Fact) -> Fact {
  if fact == @wrong { @right } else { fact }
}

fn Respelling.value(self, entry: Entry) -> Value {
  @fact(Fact { place: entry.place, value: entry.value }).value
}

fn Respelling.context(self, context: Set<Fact>) -> Set<Fact> {
  Set.of(context.map(fact => @fact(fact)))
}

// Returns none if there's no text to correct.
pub fn respelling_of(model: Model, place: Place, text: Str) -> Respelling? {
  standing = try model.visit_at(place)
  if standing.kind != :text or standing.value is none { return none }
  Respelling { wrong: fact_of(standing), right: Fact { place, value: :text(text) } }
}

// Returns the first place where two different answers would end up with one context.
pub fn first_clash(model: Model, mend: Respelling) -> Place? {
  model.places().first_where(place => model.clashes(mend, place))
}

// Returns the model after a correction that has no clash, and the correction's preview.
pub fn corrected(model: Model, steps: [Step], mend: Respelling) -> (Model, Preview) {
  log = if mend.wrong == mend.right {
    model.log
  } else {
    groups_after(model, mend).flat_map(group => group.entries())
  }

  after = replayed(steps, log, model.removals)
  visits =
    model.visits.map(visit => Visit { ..visit, context: visit.context.map(c => mend.context(c)) })
  (after, expected_preview(Model { visits }, model.fates(), after, [mend.wrong.place]))
}

fn Model.places(self) -> List<Place> { Set.of(@log.map(entry => entry.place)).keys() }

fn Model.clashes(self, mend: Respelling, place: Place) -> Bool {
  entries = @stored(place).filter(entry => not entry.is_superseded)
  entries.any(one => entries.any(other => {
    mend.context(one.context) == mend.context(other.context)
      and mend.value(one) != mend.value(other)
  }))
}

// The answers at a place that end up with one context, as respelled. They take the turn that one of
// them had, which is the `leader`.
pub data Group { place: Place, context: Set<Fact>, values: List<Value>, leader: Value }

// Equal values become one. Any other after the first is superseded.
pub fn Group.entries(self) -> List<Entry> {
  Set.of(@values).keys().map(value => {
    Entry { place: @place, context: @context, value, is_superseded: value != @values[0] }
  })
}

pub fn groups_after(model: Model, mend: Respelling) -> List<Group> {
  model.places().flat_map(place => model.groups_at(mend, place))
}

fn Model.groups_at(self, mend: Respelling, place: Place) -> List<Group> {
  stored = @stored(place)
  var groups = List<Group>()
  for entry in stored {
    context = mend.context(entry.context)
    alike = stored.filter(other => mend.context(other.context) == context)
    own_context = @basis_in(entry.context, mend.wrong.place)
    own = @stored(mend.wrong.place).first_where(each => each.context == own_context)?.value
    spelling = if own == mend.wrong.value { mend.wrong } else { mend.right }
    if entry == (alike.first_where(other => other.context.has(spelling)) else alike[0]) {
      values = alike.map(other => mend.value(other))
      groups.push(Group { place, context, values, leader: mend.value(entry) })
    }
  }

  groups
}

// Returns those of a context's answers that a place depends on, directly or through others.
fn Model.basis_in(self, context: Set<Fact>, place: Place) -> Set<Fact> {
  ids = @depends_on.get(place.question) else panic("it's asked")
  path = @path_at(place) else panic("it's asked")
  direct = context.keys().filter(fact => {
    ids.has(fact.place.question) and @path_at(fact.place) is some(earlier) and agree(earlier, path)
  })

  Set.of(direct + direct.flat_map(fact => @basis_in(context, fact.place).keys()))
}

fn Model.path_at(self, place: Place) -> List<Round>? {
  home = try @homes.get(place.question)
  if home.size == place.rounds.size { path_of(home, place.rounds) } else { none }
}
