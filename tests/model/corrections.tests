// The model of correcting a spelling.

import ../../retrace { Fact, Place, Preview, Step }
import ./route { Entry, Model, Round, Visit, agree, expected_preview, fact_of, path_of, replayed }

data Respelling { wrong: Fact, right: Fact }

fn Respelling.fact(self, fact: Fact) -> Fact {
  if fact == @wrong { @right } else { fact }
}

fn Respelling.context(self, context: Set<Fact>) -> Set<Fact> {
  Set.of(context.map(fact => @fact(fact)))
}

// Returns the model after a correction, its preview, and the places where it would bring two
// different answers into one context. It returns none if there's no text to correct.
pub fn corrected(
  model: Model,
  steps: [Step],
  place: Place,
  text: Str,
) -> (Model, Preview, List<Place>)? {
  standing = try model.visit_at(place)
  if standing.kind != :text or standing.value is none { return none }
  mend = Respelling { wrong: fact_of(standing), right: Fact { place, value: :text(text) } }
  places = Set.of(model.log.map(entry => entry.place)).keys()
  log = if mend.wrong == mend.right {
    model.log
  } else {
    places.flat_map(each => model.respelled(mend, each))
  }

  after = replayed(steps, log, model.removals)
  visits =
    model.visits.map(visit => Visit { ..visit, context: visit.context.map(c => mend.context(c)) })
  preview = expected_preview(Model { visits }, model.fates(), after, [place])
  (after, preview, places.filter(each => model.clashes(mend, each)))
}

fn Model.clashes(self, mend: Respelling, place: Place) -> Bool {
  entries = @stored(place).filter(entry => not entry.is_superseded)
  entries.any(one => entries.any(other => {
    mend.context(one.context) == mend.context(other.context)
      and mend.fact(Fact { place, value: one.value })
        != mend.fact(Fact { place, value: other.value })
  }))
}

// Returns what's stored at a place after a correction. Where answers clash, it's what an earlier
// release stored.
fn Model.respelled(self, mend: Respelling, place: Place) -> List<Entry> {
  stored = @stored(place)
  var entries = List<Entry>()
  for entry in stored {
    context = mend.context(entry.context)
    rivals = stored.filter(other => mend.context(other.context) == context)
    own_context = @basis_in(entry.context, mend.wrong.place)
    own = @stored(mend.wrong.place).first_where(each => each.context == own_context)?.value
    spelling = if own == mend.wrong.value { mend.wrong } else { mend.right }
    if entry != (rivals.first_where(rival => rival.context.has(spelling)) else rivals[0]) {
      continue
    }

    values = ([entry] + rivals).map(each => mend.fact(Fact { place, value: each.value }).value)
    for index, value in Set.of(values).keys() {
      entries.push(Entry { place, context, value, is_superseded: index > 0 })
    }
  }

  entries
}

// Returns those of a context's answers that a place depends on, directly or through others.
fn Model.basis_in(self, context: Set<Fact>, place: Place) -> Set<Fact> {
  ids = @depends_on.get(place.question) else panic("it's asked")
  path = @path_at(place) else panic("it's asked")
  direct = context.keys().filter(fact => {
    ids.has(fact.place.question) and @path_at(fact.place) is some(earlier) and agree(earlier, path)
  })

  Set.of(direct + direct.flat_map(fact => @basis_in(context, fact.place).keys()))
}

fn Model.path_at(self, place: Place) -> List<Round>? {
  home = try @homes.get(place.question)
  if home.size == place.rounds.size { path_of(home, place.rounds) } else { none }
}
