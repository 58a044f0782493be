// Makes one answer of two equal ones, where a place was answered under both spellings of a text.
//
// No value is at stake, since a correction is refused if the two differ. All that this decides is
// the merged answer's turn. That's its position among the place's answers, which breaks a tie
// between offers.

import ./form { Form }
import ./lookups { Lookup }
import ./memory { Answer, Context, Memory, recalled }
import ./superseded
import ./values { Fact, Place, Value }

pub type Merger {
  misspelled: Fact,
  texts: Map<Context, Value>,  // What the corrected place had in each of its own contexts.
}

pub fn Merger.new(memory: Memory, take misspelled: Fact) -> Merger {
  Merger { texts: superseded.counting_values(memory.at(misspelled.place)), misspelled }
}

// The answers that end up with one context. They have one value, unless some are superseded.
type Group { turn: Size, values: List<Value> = [] }

// Returns the respelled answers without repeats. `before` has the same answers as they were.
pub fn Merger.merged(self, form: Form, before: [Answer], respelled: [Answer]) -> List<Answer> {
  claim every answer: Answer { result.has(answer) == respelled.has(answer) }
  claim every context: Context { recalled(result, context) == recalled(respelled, context) }

  var groups = Map<Context, Group>()
  for at, answer in respelled {
    invariant are_grouped(groups, respelled[..at])

    edit group = groups.get_or_insert(answer.context, Group { turn: at })
    group.values.push_unique(answer.value)
    is_other_spelling = before[at].context != before[group.turn].context
    if is_other_spelling and @keeps_its_turn(form, before[at].context) { group.turn = at }
  }

  var merged = List<Answer>()
  for at, answer in respelled {
    invariant every other: Answer {
      merged.has(other) == (respelled.has(other) and is_before(groups, other.context, at))
    }

    invariant every context: Context {
      recalled(merged, context)
        == if is_before(groups, context, at) { recalled(respelled, context) } else { none }
    }

    group = groups.get(answer.context) else panic("each context has a group")
    if group.turn != at { continue }
    merged.append(group.values.map(value => Answer { value, context: answer.context }))
  }

  merged
}

// Of two contexts that differ only in the spelling, the one with the old text keeps its turn if the
// corrected place had that text in those circumstances. Otherwise the one with the new text does.
fn Merger.keeps_its_turn(self, form: Form, context: Context) -> Bool {
  had_old_text = @texts.get(context_within(form, @misspelled.place, context)) == @misspelled.value
  context.has(@misspelled) == had_old_text
}

// Picks a place's own context out of that of an answer that depends on it.
fn context_within(form: Form, place: Place, later: Context) -> Context {
  var unvisited = places_by_lookup(form, later), basis = Set<Place>()
  var pending: List<Place> = [place]
  while pending.pop() is some(dependent) {
    step = form.find(dependent.question) else panic("the form has this place")
    :ask(question) = form.instruction(step) else panic("an id finds a question")
    for id in question.depends_on {
      position = form.find(id) else panic("a form only refers to its own questions")
      key = Lookup.meant_by(form, step, dependent.rounds, position)
      found = unvisited.swap_remove(key) else continue
      basis.extend(found)
      pending.append(found)
    }
  }

  later.filter(fact => basis.has(fact.place))
}

// Lists a context's places under their keys, apart from any that the form no longer has.
fn places_by_lookup(form: Form, context: Context) -> Map<Lookup, List<Place>> {
  var places = Map<Lookup, List<Place>>()
  for fact in context {
    position = form.find(fact.place.question) else continue
    if form.scope(position).size != fact.place.rounds.size { continue }
    for view in form.views_of(position) {
      places.get_or_insert(Lookup.listing(position, fact.place.rounds, view), []).push(fact.place)
    }
  }

  places
}

// The rest is only for claims.

// Whether each context's group has just its values, and starts with the one that's recalled.
spec fn are_grouped(groups: Map<Context, Group>, answers: [Answer]) -> Bool {
  (every answer: Answer {
    answers.has(answer)
      == (groups.get(answer.context) is some(group) and group.values.has(answer.value))
  })
    and every context: Context {
      if groups.get(context) is some(group) {
        answers.get(group.turn)?.context == context
          and group.values.first() == recalled(answers, context)
      }
    }
}

spec fn is_before(groups: Map<Context, Group>, context: Context, at: Int) -> Bool {
  groups.get(context) is some(group) and group.turn < at
}
