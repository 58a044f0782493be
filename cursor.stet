// Follows a form's routing, one question at a time. A cursor never sees the stored answers. It's
// only told the values that stand, so nothing else can steer the route or get into a context.

import ./form { Block, Condition, Form, Question }
import ./memory { Context }
import ./values { Fact, Place, Value }

// A question that the route reaches. It has no context while one that it depends on is unsettled.
pub data Slot { question: Frozen<Question>, place: Place, context: Context? }

pub type Cursor {
  pub readonly slot: Slot? = none,  // This is none at the end of the route.
  position: Size = 0,
  settled: List<Settled> = [],
  found: Map<Place, Found> = Map(),
}

// A standing answer. `basis` has its context, as indexes into the cursor's `settled`.
type Settled { fact: Fact, basis: List<Size> }

// What a later question finds when it refers to an earlier one. `answers` has indexes into the
// cursor's `settled`.
type Found { answers: List<Size> = [], is_unsettled: Bool = false }

pub fn Cursor.start(form: Form) -> Cursor {
  var cursor = Cursor {}
  cursor.seek_question(form)
  cursor
}

// Moves on to the next question. `value` is the answer that stands at this one, if any does.
pub fn Cursor.after(take self, form: Form, value: Value?) -> Cursor {
  slot = @slot.take() else return self
  @record(slot, value)
  @position += 1
  @seek_question(form)
  self
}

fn Cursor.record(edit self, slot: Slot, value: Value?) {
  if value is some(standing) and @basis_of(slot.question) is some(basis) {
    @found[slot.place] = Found { answers: [@settled.size] }
    @settled.push(Settled { fact: Fact { place: slot.place, value: standing }, basis })
  } else {
    @found[slot.place] = Found { is_unsettled: true }
  }
}

fn Cursor.seek_question(edit self, form: Form) {
  while form.instruction(@position) is some(instruction) {
    match instruction {
      :ask(question) => {
        context = @basis_of(question).map(basis => @facts(basis).sorted_by(fact => fact.place))
        @slot = Slot { question, place: Place { question: question.id }, context }
        return
      }
      :block(block) => @enter(form, block)
    }
  }
}

fn Cursor.enter(edit self, form: Form, block: Block) {
  :when(condition) = block.opening
  match @holds(condition) {
    some(true) => @position += 1
    some(false) => @position = block.end
    none => @leave_undecided(form, block)
  }
}

// Skips a block that the route may yet go through. Whatever refers to its questions has to wait.
fn Cursor.leave_undecided(edit self, form: Form, block: Block) {
  for position in @position..block.end {
    if form.instruction(position) is :ask(question) {
      @found[Place { question: question.id }] = Found { is_unsettled: true }
    }
  }

  @position = block.end
}

// Returns none if that depends on an answer that's unsettled.
fn Cursor.holds(self, condition: Condition) -> Bool? {
  match condition {
    :equals(id, wanted) => @any_answer(id, value => value == wanted)
    :includes(id, item) => @any_answer(id, value => value is :items(items) and items.has(item))
    :at_least(id, least) => @any_answer(id, value => value is :number(number) and number >= least)
    :custom(ids, passes) => {
      var facts = List<Fact>()
      for id in ids { facts.append(@facts(try @answers_to(id))) }
      passes(facts)
    }
    :any_of(parts) => @any_is(true, parts)
    :none_of(parts) => not try @any_is(true, parts)
    :all_of(parts) => not try @any_is(false, parts)
  }
}

fn Cursor.any_answer(self, id: Str, passes: fn(Value) -> Bool) -> Bool? {
  (try @answers_to(id)).any(index => passes(@settled[index].fact.value))
}

// One part with this outcome decides the matter, even if others are unsettled.
fn Cursor.any_is(self, outcome: Bool, parts: [Condition]) -> Bool? {
  var is_undecided = false
  for part in parts {
    match @holds(part) {
      some(held) => if held == outcome { return true }
      none => is_undecided = true
    }
  }

  if is_undecided { none } else { false }
}

// Returns the answers that a question depends on, directly or through others, or none if any of
// them is unsettled.
fn Cursor.basis_of(self, question: Question) -> List<Size>? {
  var basis = Set<Size>()
  for id in question.depends_on {
    for index in try @answers_to(id) {
      // An answer that's already there has brought its own basis.
      if not basis.has(index) {
        basis.add(index)
        basis.extend(@settled[index].basis)
      }
    }
  }

  basis.keys()
}

// Returns the standing answers to an earlier question, or none if it's unsettled. A question that
// the route skipped has no answers, and is settled.
fn Cursor.answers_to(self, id: Str) -> List<Size>? {
  found = @found.get(Place { question: id }) else return []
  if found.is_unsettled { none } else { found.answers }
}

fn Cursor.facts(self, indexes: [Size]) -> List<Fact> { indexes.map(index => @settled[index].fact) }
