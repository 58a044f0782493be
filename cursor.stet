// Follows a form's routing, one question at a time. A cursor never sees the stored answers. It's
// only told the values that stand, so nothing else can steer the route or get into a context.

part cursor_lemmas

import ./form { Block, Condition, Form, Question, Series, View, is_view }
import ./gaps { Gap }
import ./lookups { Lookup, is_seen_as }
import ./memory { Context }
import ./values { Fact, Kind, Place, Value }

// A question that the route reaches. It has no context while one that it depends on is unsettled.
pub data Slot { question: Frozen<Question>, place: Place, context: Context? }

pub type Cursor {
  pub readonly slot: Slot? = none,  // This is none at the end of the route.
  pub readonly gaps: List<Gap> = [],
  position: Size = 0,
  sections: List<OpenSection> = [],  // The repeated sections around the position, outermost first.
  rounds: List<Text> = [],           // The current round of each.
  settled: List<Settled> = [],
  found: Map<Lookup, Found> = Map(),
}

// A repeated section that the cursor is inside. `start` is the position of its block.
type OpenSection { start: Size, end: Size, plan: Plan, rounds_begun: Size = 0 }

type Plan = named(List<Text>) | while_yes(Text)

// A standing answer. `basis` has its context, as indexes into the cursor's `settled`.
type Settled { fact: Fact, basis: List<Size> }

// What a lookup finds. `answers` has indexes into the cursor's `settled`. An answer is listed once
// for each view that later steps have of its question, so weight[2026][Rex] may be both under
// weight[all][Rex] and under weight[2026][all].
type Found { answers: List<Size> = [], is_unsettled: Bool = false }

pub fn Cursor.start(form: Form) -> Cursor {
  claim result.is_on(form) and result.is_placed(form) and result.is_informed(form)
  claim every key: Lookup {
    every fact: Fact { not result.knows(key, fact) }
  }

  claim result.is_clear() and result.can_ask()

  var cursor = Cursor {}
  cursor.seek_question(form)
  cursor
}

// Moves on to the next question. `value` is the answer that stands at this one, if any does.
pub fn Cursor.after(take self, form: Form, value: Value?) -> Cursor {
  claim result.is_on(form)
  claim if (old self).is_placed(form) { result.is_placed(form) }
  claim if (old self).is_placed(form)
      and (old self).is_on(form)
      and (old self).is_informed(form)
      and old @slot is some(slot) {
    result.is_informed(form) and result.has_learned(form, old self, slot, value)
  }

  // Only a question with no standing answer can make a later one wait, or leave a gap.
  claim if (old self).is_clear() and value is not none { result.is_clear() and result.can_ask() }

  slot = @slot.take() else return self
  @record(form, slot, value)
  @position += 1
  @seek_question(form)
  self
}

fn Cursor.record(edit self, form: Form, slot: Slot, value: Value?) {
  claim if (old self).is_sound()
      and (old self).gives_context(form, slot.question, slot.context)
      and form.find(slot.place.question) == old @position
      and slot.place.rounds == old @rounds {
    @is_sound() and @has_learned(form, old self, slot, value)
  }

  claim if (old self).is_clear() and value is not none { @is_clear() }

  if value is some(standing) and @basis_of(form, slot.question) is some(basis) {
    index = @settled.size
    @settled.push(Settled { fact: Fact { place: slot.place, value: standing }, basis })
    @note(form, @position, index)
  } else {
    @note(form, @position, none)
  }
}

// Lists a question's answer wherever later steps look for it, or else that it's unsettled.
fn Cursor.note(edit self, form: Form, position: Size, answer: Size?) {
  claim @has_noted(old self, position, answer, form.views_at(position))

  views = form.views_of(position)
  for done, view in views {
    invariant @has_noted(old self, position, answer, views[..done])

    edit found = @found.get_or_insert(Lookup.listing(position, @rounds, view), Found {})
    if answer is some(index) { found.answers.push(index) } else { found.is_unsettled = true }
  }
}

// Moving through the form

fn Cursor.seek_question(edit self, form: Form) {
  proved require @slot is none
  claim @is_on(form) and @has_only_moved(old self)
  claim if (old self).is_sound() { @is_informed(form) }
  claim if (old self).is_inside(form, old @position) { @is_placed(form) }
  claim if (old self).is_clear() { @is_clear() and @can_ask() }

  loop {
    invariant @slot is none and @has_only_moved(old self)
    invariant if (old self).is_clear() { @is_clear() }
    invariant if (old self).is_inside(form, old @position) { @is_inside(form, @position) }

    if @sections.last()?.end == @position {
      @end_round(form)
      continue
    }

    match form.instruction(@position) else return {
      :ask(question) => {
        place = Place { question: question.id, rounds: @rounds }
        @slot = Slot { question, place, context: @context_of(form, question) }
        return
      }
      :block(block) => @enter(form, block)
    }
  }
}

fn Cursor.enter(edit self, form: Form, block: Block) {
  proved require form.instruction(@position) is :block(here) and identical(here, block)
  claim @has_only_moved(old self)
  claim if (old self).is_strictly_inside(form, old @position) { @is_inside(form, @position) }
  claim if (old self).is_clear() { @is_clear() }

  proof if @is_strictly_inside(form, @position) {
    has_scope_of_sections(@sections, form, @position)
  }

  plan: Plan = match block.opening {
    :when(condition) => {
      holds = @holds(form, condition) else return @leave_gap(form, @position, block.end)
      @position = if holds { @position + 1 } else { block.end }
      return
    }
    :for_each(id, kind) => {
      answers = @answers_to(form, id) else return @leave_gap(form, @position, block.end)
      :named(answers.flat_map(index => item_rounds(kind, @settled[index].fact.value)))
    }
    :times(id) => {
      answers = @answers_to(form, id) else return @leave_gap(form, @position, block.end)
      :named(answers.flat_map(index => counted_rounds(@settled[index].fact.value)))
    }
    :while_yes(id) => :while_yes(id)
  }

  @begin_round(OpenSection { start: @position, end: block.end, plan })
}

// The choices of a `many_of` are stored sorted, but are gone through as the question lists them.
fn item_rounds(kind: Kind, value: Value) -> List<Text> {
  :items(items) = value else panic("a standing answer fits its question")
  if kind is :many_of(options) { options.filter(option => items.has(option)) } else { items }
}

fn counted_rounds(value: Value) -> List<Text> {
  :number(count) = value else panic("a standing answer fits its question")
  List.filled_by(count, index => "{index + 1}")
}

// Goes into the section's next round, or past the section if its plan has no more.
fn Cursor.begin_round(edit self, take section: OpenSection) {
  @position = section.end
  @rounds.push(match section.plan {
    :named(names) => names.get(section.rounds_begun) else return
    :while_yes(_) => "{section.rounds_begun + 1}"
  })

  @position = section.start + 1
  section.rounds_begun += 1
  @sections.push(section)
}

fn Cursor.end_round(edit self, form: Form) {
  proved require @sections.last()?.end == @position
  claim @has_only_moved(old self)
  claim if (old self).is_inside(form, old @position) { @is_inside(form, @position) }
  claim if (old self).is_clear() { @is_clear() }

  // This is read from inside the round, so as to get its own answer.
  @position = @sections[@sections.size - 1].start + 1
  goes_on = match @sections[@sections.size - 1].plan {
    :named(_) => some(true)
    :while_yes(id) => @any_answer(form, id, value => value == :yes_no(true))
  }

  section = @sections.remove(@sections.size - 1)
  _ = @rounds.pop()
  match goes_on {
    some(true) => @begin_round(section)
    some(false) => @position = section.end
    none => @leave_gap(form, section.start, section.end, section.rounds_begun)
  }
}

// Skips a block that the route may yet go through. Whatever refers to its questions has to wait.
fn Cursor.leave_gap(edit self, form: Form, start: Size, end: Size, known_rounds: Size = 0) {
  claim @position == end and @has_only_moved(old self)

  @gaps.push(Gap { start, end, rounds: @rounds, known_rounds })
  for position in start..end { @note(form, position, none) }
  @position = end
}

// Reading earlier answers. Each of these returns none if it depends on one that's unsettled.

// Returns the standing answers to an earlier question. Of each section around it, they're from the
// current round if a section of the same series is open, and otherwise from every round. A question
// that the route skipped has no answers, and is settled.
fn Cursor.answers_to(self, form: Form, id: Str) -> List<Size>? {
  claim (result is none) == @waits_for(@key_for(form, id))
  claim if result is some(answers) {
    every index: Size { answers.has(index) == @lists(@key_for(form, id), index) }
  }

  position = form.find(id) else panic("a form only refers to its own questions")
  around_both = @sections.count(section => section.start < position)
  key = Lookup.meant_by(form, @position, @rounds, position, around_both)
  if @is_in_gap(key, around_both) { return none }
  found = @found.get(key) else return []
  if found.is_unsettled { none } else { found.answers }
}

// Whether a gap hides a section that a key names a round of. No gap hides those that are open.
fn Cursor.is_in_gap(self, key: Lookup, open_count: Size) -> Bool {
  claim result == @is_hidden(key, open_count)

  innermost = key.rounds.find_last_where(round => round is not none) else return false
  for depth in open_count..innermost + 1 {
    outer = Lookup { position: key.position, rounds: copy key.rounds[..depth] }
    if @found.get(outer) is some(found) and found.is_unsettled { return true }
  }

  false
}

// A context is sorted, so that reordering the items of a section doesn't change it.
fn Cursor.context_of(self, form: Form, question: Question) -> Context? {
  claim if @is_sound() { @gives_context(form, question, result) }

  basis = try @basis_of(form, question)
  var facts = @facts(basis)
  facts.sort_with((a, b) => a.place < b.place)

  // Sorting leaves just the facts of the basis.
  prove every fact: Fact {
    facts.has(fact) == any at, settled in @settled { settled.fact == fact and basis.has(at) }
  }

  facts
}

// Returns the answers that a question depends on, directly or through others.
fn Cursor.basis_of(self, form: Form, question: Question) -> List<Size>? {
  claim if @is_clear() { result is not none }
  claim (result is none) == any id in question.depends_on { @waits_for(@key_for(form, id)) }
  claim if @is_sound() and result is some(indexes) {
    every other: Size {
      indexes.has(other) == any id in question.depends_on { @reaches(@key_for(form, id), other) }
    }
  }

  var basis = Set<Size>()
  for done, id in question.depends_on {
    invariant if @is_sound() {
      every other: Size {
        basis.has(other)
          == any earlier in question.depends_on[..done] { @reaches(@key_for(form, earlier), other) }
      }
    }

    answers = try @answers_to(form, id)
    spec before = basis
    for at, index in answers {
      invariant if @is_sound() {
        every other: Size {
          basis.has(other)
            == (before.has(other) or any earlier in answers[..at] { @rests_on(earlier, other) })
        }
      }

      // An answer that's already there has brought its own basis.
      if not basis.has(index) {
        basis.add(index)
        basis.extend(@settled[index].basis)
      }
    }
  }

  basis.keys()
}

fn Cursor.holds(self, form: Form, condition: Condition) -> Bool? {
  claim if @is_clear() { result is not none }

  match condition {
    :equals(id, wanted) => @any_answer(form, id, value => value == wanted)
    :includes(id, item) => @any_answer(form, id, value => value is :items(all) and all.has(item))
    :at_least(id, least) => @any_answer(form, id, value => value is :number(n) and n >= least)
    :custom(ids, passes) => {
      var facts = List<Fact>()
      for id in ids { facts.append(@facts(try @answers_to(form, id))) }
      passes(facts)
    }
    :any_of(parts) => @any_is(form, true, parts)
    :none_of(parts) => not try @any_is(form, true, parts)
    :all_of(parts) => not try @any_is(form, false, parts)
  }
}

fn Cursor.any_answer(self, form: Form, id: Str, passes: fn(Value) -> Bool) -> Bool? {
  (try @answers_to(form, id)).any(index => passes(@settled[index].fact.value))
}

// One part with this outcome decides the matter, even if others are unsettled.
fn Cursor.any_is(self, form: Form, outcome: Bool, parts: [Condition]) -> Bool? {
  claim if @is_clear() { result is not none }

  var is_undecided = false
  for part in parts {
    match @holds(form, part) {
      some(held) => if held == outcome { return true }
      none => is_undecided = true
    }
  }

  if is_undecided { none } else { false }
}

fn Cursor.facts(self, indexes: [Size]) -> List<Fact> { indexes.map(index => @settled[index].fact) }
