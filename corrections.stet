// Says what each stored answer becomes when the spelling of a text is corrected.

import ./cursor { Lookup }
import ./form { Form }
import ./memory { Answer, Context, Memory }
import ./values { Fact, Place, Value }

pub type Correction {
  pub readonly place: Place,
  old_text: Text,
  new_text: Text,
  spellings: Map<Context, Value>,  // What the place had in each of its own contexts.
}

pub fn Correction.new(memory: Memory, place: Place, old_text: Str, new_text: Str) -> Correction {
  var spellings = Map<Context, Value>()
  for answer in memory.at(place) { _ = spellings.get_or_insert(answer.context, answer.value) }
  Correction { place, old_text, new_text, spellings }
}

fn Correction.is_misspelled(self, place: Place, value: Value) -> Bool {
  place == @place and value is :text(text) and text == @old_text
}

fn Correction.value(self, place: Place, value: Value) -> Value {
  if @is_misspelled(place, value) { :text(@new_text) } else { value }
}

pub fn Correction.context(self, context: Context) -> Context {
  context.map(fact => Fact { place: fact.place, value: @value(fact.place, fact.value) })
}

pub fn Correction.answers(self, form: Form, place: Place, answers: [Answer]) -> List<Answer> {
  claim @respelling().turns(place, answers, result)

  respelled = answers.map(answer => Answer {
    value: @value(place, answer.value),
    context: @context(answer.context),
  })

  if respelled.size > 1 { @merged(form, answers, respelled) } else { respelled }
}

// If a place was answered under both spellings, two answers can end up with one context. The one
// that prevails keeps its position, and the other goes right behind it, where it's superseded but
// not erased. Equal ones become one.
fn Correction.merged(self, form: Form, answers: [Answer], respelled: [Answer]) -> List<Answer> {
  claim every answer: Answer { result.has(answer) == respelled.has(answer) }

  // This has the position of the answer that prevails in each context.
  var leaders = Map<Context, Size>()
  for at, answer in answers {
    edit leader = leaders.get_or_insert(respelled[at].context, at)
    if answer.context != answers[leader].context and @prevails(form, answer.context) { leader = at }
  }

  var ranked = List.filled_by(respelled.size, at => {
    leader = leaders.get(respelled[at].context) else panic("each context has a leader")
    ((leader, at != leader), respelled[at])
  })

  ranked.sort_by(((rank, _)) => rank)
  Set.of(ranked.map(((_, answer)) => answer)).keys()
}

// Of two contexts that differ only in the spelling, the old one prevails if the corrected place had
// the old text in those circumstances. So whichever answer would have stood there still does.
fn Correction.prevails(self, form: Form, context: Context) -> Bool {
  own = @spellings.get(context_within(form, @place, context))
  had_old_text = own is some(value) and @is_misspelled(@place, value)
  context.any(fact => @is_misspelled(fact.place, fact.value)) == had_old_text
}

// Picks a place's own context out of that of an answer that depends on it.
fn context_within(form: Form, place: Place, later: Context) -> Context {
  var unvisited = places_by_lookup(form, later), basis = Set<Place>()
  var pending: List<Place> = [place]
  while pending.pop() is some(dependent) {
    for lookup in lookups_from(form, dependent) {
      found = unvisited.swap_remove(lookup) else continue
      basis.extend(found)
      pending.append(found)
    }
  }

  later.filter(fact => basis.has(fact.place))
}

// Lists a context's places wherever a cursor would, apart from any that the form no longer has.
fn places_by_lookup(form: Form, context: Context) -> Map<Lookup, List<Place>> {
  var places = Map<Lookup, List<Place>>()
  for fact in context {
    position = form.find(fact.place.question) else continue
    if form.scope(position).size != fact.place.rounds.size { continue }
    for view in form.views_of(position) {
      rounds =
        List.filled_by(view.size, at => if view[at] { some(fact.place.rounds[at]) } else { none })
      places.get_or_insert(Lookup { position, rounds }, []).push(fact.place)
    }
  }

  places
}

// Returns what a place's question means by each of those that it depends on.
fn lookups_from(form: Form, place: Place) -> List<Lookup> {
  own = form.find(place.question) else panic("the form has this place")
  :ask(question) = form.instruction(own) else panic("an id finds a question")
  question.depends_on.map(id => {
    position = form.find(id) else panic("a form only refers to its own questions")
    rounds =
      form.scope(position).map(series => form.scope(own).find(series).map(at => place.rounds[at]))
    Lookup { position, rounds }
  })
}

// The rest is only for claims.

// What a correction is meant to do.
pub data Respelling { place: Place, old_text: Text, new_text: Text }

pub spec fn Correction.respelling(self) -> Respelling {
  Respelling { place: @place, old_text: @old_text, new_text: @new_text }
}

// Whether a place's answers are just its earlier ones, respelled, in any order.
pub spec fn Respelling.turns(self, place: Place, before: [Answer], after: [Answer]) -> Bool {
  (every was in before {
    any answer in after { @turns_one(place, was, answer) }
  })
    and every answer in after {
      any was in before { @turns_one(place, was, answer) }
    }
}

spec fn Respelling.turns_one(self, place: Place, before: Answer, after: Answer) -> Bool {
  after.value == @value(place, before.value)
    and after.context.size == before.context.size
    and every at, fact in before.context {
      after.context[at].place == fact.place
        and after.context[at].value == @value(fact.place, fact.value)
    }
}

pub spec fn Respelling.context(self, context: Context) -> Context {
  context.map(fact => Fact { place: fact.place, value: @value(fact.place, fact.value) })
}

pub spec fn Respelling.value(self, place: Place, value: Value) -> Value {
  if place == @place and value == :text(@old_text) { :text(@new_text) } else { value }
}
