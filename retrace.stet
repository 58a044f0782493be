// Keeps the answers to a branching series of questions when an earlier one changes, and decides
// which still stand, which go dormant and which need confirming.

pub module

import codec
import json
import sha256 { Sha256 }
import ./corrections { Respelling }
import ./edits
import ./fates
import ./form
import ./memory
import ./moves
import ./offers
import ./route
import ./values

pub type Value = values.Value
pub type Kind = values.Kind
pub type Place = values.Place
pub type Fact = values.Fact

pub type Question = form.Question
pub type Condition = form.Condition
pub type Step = form.Step
pub type Form = form.Form
pub type FormError = form.FormError

pub type Context = memory.Context
pub type Answer = memory.Answer
pub type Memory = memory.Memory
pub type Status = offers.Status

pub type Stop = route.Stop
pub type Fate = fates.Fate
pub type Preview = fates.Preview

pub type Edit = edits.Edit
pub type EditRefusal = edits.EditRefusal

// A step that asks a question. `depends_on` has the ids of the earlier questions that give it its
// meaning.
pub fn ask(id: Str, text: Str, kind: Kind, depends_on: List<Text> = []) -> Step {
  :ask(Question { id, text, kind, depends_on })
}

// The place of a question, given the round of each repeated section that it's in, outermost first.
pub fn at(question: Str, rounds: List<Text> = []) -> Place { Place { question, rounds } }

pub type Refusal =
  | off_route(Place)
  | waiting(Place)
  | does_not_fit(Place)
  | nothing_to_confirm(Place)

// This leaves out the refused value, which may be private.
Refusal is Shown {
  fn text(self) -> Text {
    match self {
      :off_route(place) => "{place} isn't on the current route"
      :waiting(place) => "{place} depends on a question that has to be settled first"
      :does_not_fit(place) => "that value isn't a possible answer to {place}"
      :nothing_to_confirm(place) => "{place} has no answer that needs confirming"
    }
  }
}

pub data Incomplete { next: Place }

Incomplete is Shown {
  fn text(self) -> Text { "{@next} still has to be answered or confirmed" }
}

// One person's progress through a form. The route is always worked out afresh from the memory.
pub type Interview { form: Form, pub readonly memory: Memory, route: route.Route }
  claim @route == route.retrace(@form, @memory)
  claim @route.is_justified_by(@memory) and @route.follows(@form)
  claim @route.is_never_stuck() and @route.is_on(@form)
  claim @route.has_right_contexts(@form)

pub fn Interview.new(take form: Form) -> Interview {
  claim every place: Place { result.stored(place).is_empty() }

  Interview.resume(form, Memory.new())
}

// Carries on from another interview's `memory`, which can be saved as JSON. The form may have been
// revised since, and each answer is judged by what it says now.
pub fn Interview.resume(take form: Form, take saved: Memory) -> Interview {
  claim identical(result.memory, old saved) and identical(result.form, old form)

  Interview { route: route.retrace(form, saved), form, memory: saved }
}

// Returns the questions that are known to be on the route, in order.
pub fn Interview.stops(self) -> [Stop] {
  // No context has an answer that's abandoned, out of date or unconfirmed.
  claim every at, stop in result {
    if stop.context is some(context) {
      every fact in context { route.stands_in(result[..at], fact) }
    }
  } by {
    route.context_stands(@form, @route, at)
  }

  // Nor does one lack an answer that its question depends on.
  claim every at, stop in result {
    every other in result[..at] { stop.takes_account_of(@form, other) }
  } by {
    route.context_is_complete(@form, @route, at)
  }

  // A question is only asked from scratch if `answer` would take none of what's stored for it.
  claim every stop in result {
    stop.status is not :unanswered
      or every answer in @stored(stop.place) { stop.question.kind.normalize(answer.value) is none }
  }

  @route.stops
}

pub fn Interview.stop(self, place: Place) -> read Stop? {
  from self

  @route.stop(place)
}

// Returns the answer at a place, if it counts.
pub fn Interview.value(self, place: Place) -> Value? {
  claim result
    == if @stop(place) is some(stop) and stop.status is :stands(value) { some(value) } else { none }
  claim if result is some(value) {
    @stop(place) is some(stop)
      and stop.context is some(context)
      and @memory.recall(place, context) == value
      and stop.question.kind.accepts(value)
  }

  (try @stop(place)).status.value()
}

// Whether the route is known to its end. If it isn't, `stops` leaves out what's still undecided.
pub fn Interview.is_route_known(self) -> Bool { @route.is_known() }

// Returns the fate of each place on the route, in order, and then of each other one that has ever
// been answered.
pub fn Interview.fates(self) -> Map<Place, Fate> {
  claim every place: Place {
    result.get(place) == fates.fate_at(@form, @memory, @route, place)
  }

  // No answer is lost sight of, and it's said to stand only if it counts.
  claim every place: Place { @stored(place).is_empty() or result.has(place) }
  claim every place: Place {
    (result.get(place) == :stands) == (@value(place) is not none)
  }

  fates.of(@form, @memory, @route)
}

// Returns all the answers that are stored for a place, each with the context that it was given in.
pub fn Interview.stored(self, place: Place) -> [Answer] {
  from self

  @memory.at(place)
}

// Returns the first question that has to be answered or confirmed, or none if all is done.
pub fn Interview.next(self) -> read Stop? {
  claim result == @stops().first_where(stop => stop.status is not :stands(_))
  claim if result is some(stop) { stop.status is (:unanswered | :needs_confirming(_)) }

  // Some value fits it, and `answer` takes any that does.
  claim if result is some(stop) {
    stop.question.kind.accepts(form.example(stop.question.kind)) and every value: Value {
      not stop.question.kind.accepts(value) or @takes(stop.place, value)
    }
  }

  @route.next()
}

// Returns a digest to send with a screen for this place. The screen is out of date once the place
// has another stamp.
pub fn Interview.stamp(self, place: Place) -> Text {
  claim result.size == 64

  // A revised form can change these two without changing the memory.
  stop = @route.stop(place)
  context = stop?.context
  shown = match stop?.status {
    some(:stands(value)) => some(value)
    some(:needs_confirming(offer)) => some(offer.value)
    some(:unanswered | :waiting) | none => none
  }

  var hash = Sha256.new()
  hash.add(json.encode(@memory))
  hash.add(json.encode((copy place, context, shown)))
  codec.hex(hash.digest())
}

// Answers any question on the route that isn't waiting, or changes its answer.
pub fn Interview.answer(edit self, place: Place, value: Value) fails Refusal {
  claim succeeds == (old self).takes(place, value)
  claim if fails { identical(self, old self) }
  claim identical(@form, old @form)

  // The new answer stands at once, and the question's own context is as it was.
  claim if succeeds and (old self).stop(place) is some(before) {
    @stop(place) is some(after)
      and after.question == before.question
      and after.context == before.context
      and after.status.value() == before.question.kind.normalize(value)
  }

  // The value is stored under the question's context, and no other stored answer is touched.
  claim if succeeds and (old self).stop(place) is some(stop) and stop.context is some(context) {
    @memory.recall(place, context) == stop.question.kind.normalize(value) and every other: Context {
      other == context or @memory.recall(place, other) == (old @memory).recall(place, other)
    }
  }

  claim every other: Place { other == place or @stored(other) == (old self).stored(other) }
  claim every answer in (old self).stored(place) {
    answer.context == (old self).stop(place)?.context or @stored(place).has(answer)
  }

  claim if (old self).stop(place) is some(stop)
      and stop.context is some(context)
      and stop.question.kind.normalize(value) is some(stored) {
    identical(some(@memory), (old @memory).after_store(place, context, stored))
  }

  stop = @route.stop(place) else fail :off_route(place)
  context = stop.context else fail :waiting(place)
  stored = stop.question.kind.normalize(value) else fail :does_not_fit(place)
  @memory.store(place, context, stored)
  @route = route.retrace(@form, @memory)
  proof route.keeps_its_context(@form, place, old @route, old @memory, @route, @memory)
}

// Says what `answer` would do, without doing it. To preview a confirmation, pass the offered value.
pub fn Interview.preview(self, place: Place, value: Value) -> Preview fails Refusal {
  claim succeeds == @takes(place, value)
  claim if succeeds { foretells(result, self, @after_answer(place, value), place) }
  claim if succeeds { result.taken_away.is_empty() }

  changed = @after_answer(place, value)
  fates.compare(@form, @snapshot(), changed.snapshot(), place)
}

fn Interview.after_answer(self, place: Place, value: Value) -> Interview fails Refusal {
  var changed = copy self
  changed.answer(place, value)
  changed
}

fn Interview.snapshot(self) -> fates.Snapshot { fates.Snapshot { memory: @memory, route: @route } }

// Accepts the answer that's offered at a place. It stays stored under its old context too.
pub fn Interview.confirm(edit self, place: Place) fails Refusal {
  claim succeeds == ((old self).stop(place) is some(stop) and stop.status is :needs_confirming(_))
  claim if (old self).stop(place) is some(stop) and stop.status is :needs_confirming(offer) {
    @value(place) is not none and @value(place) == stop.question.kind.normalize(offer.value)
  }

  claim if fails { identical(self, old self) }
  claim identical(@form, old @form)

  // No stored answer is touched, except under the context that the question has now.
  claim every other: Place { other == place or @stored(other) == (old self).stored(other) }
  claim every answer in (old self).stored(place) {
    answer.context == (old self).stop(place)?.context or @stored(place).has(answer)
  }

  // The answer that was offered stays under its old context, unless it only needed sorting.
  claim if (old self).stop(place) is some(stop) and stop.status is :needs_confirming(offer) {
    @stored(place).has(offer)
      or (offer.context == stop.context and not stop.question.kind.is_normal(offer.value))
  }

  stop = @route.stop(place) else fail :off_route(place)
  match stop.status {
    :needs_confirming(offer) => @answer(place, offer.value)
    :waiting => fail :waiting(place)
    :stands(_) | :unanswered => fail :nothing_to_confirm(place)
  }
}

// Removes, puts back or renames a round, or corrects a spelling, in all that's stored.
pub fn Interview.apply(edit self, change: Edit) fails EditRefusal {
  claim identical((old self).memory_after(change), if succeeds { some(@memory) } else { none })
  claim if fails { identical(self, old self) }
  claim identical(@form, old @form)

  // What an edit of a round does.
  claim change is :correct(_, _) or keeps_values(old self, self, change.named().question)

  // When a correction is refused.
  claim if change is :correct(place, new_text) {
    succeeds == (old self).can_correct(place, new_text)
  }

  claim if change is :correct(place, new_text) and fails EditRefusal.answers_clash(other) {
    @has_clash_at(other, place, new_text)
  }

  // What a correction does.
  claim if succeeds and change is :correct(place, new_text) {
    is_respelled(old self, self, place, new_text)
  }

  claim if change is :correct(place, new_text) and (old self).value(place) == :text(new_text) {
    identical(self, old self)
  }

  outcome = edits.outcome(@form, @snapshot(), change)
  @memory = take outcome.memory
  @route = take outcome.route
}

// Says what `apply` would do, without doing it.
pub fn Interview.preview_edit(self, change: Edit) -> Preview fails EditRefusal {
  claim succeeds == (@memory_after(change) is not none)
  claim if succeeds and @memory_after(change) is some(after) {
    result.comes_true(@form, after, route.retrace(@form, after))
  }

  edits.preview(@form, @snapshot(), edits.outcome(@form, @snapshot(), change))
}

// Returns the answers on the route, in order, once all of them stand.
pub fn Interview.submit(self) -> List<Fact> fails Incomplete {
  claim succeeds == (@next() is none)
  claim succeeds == @stops().all(stop => stop.status is :stands(_))
  claim if succeeds { @is_route_known() }
  claim if fails Incomplete(incomplete) { incomplete.next == @next()?.place }
  claim if succeeds { result.size == @stops().size }
  claim if succeeds {
    every index, fact in result {
      fact.place == @stops()[index].place and @stops()[index].status == :stands(fact.value)
    }
  }

  // Each answer was given in the very context that its question has now.
  claim if succeeds {
    every index, fact in result {
      @stops()[index].context is some(context)
        and @stored(fact.place)
          .any(answer => answer.context == context and answer.value == fact.value)
    }
  }

  var facts = List<Fact>()
  for stop in @route.stops {
    :stands(value) = stop.status else fail Incomplete { next: stop.place }
    facts.push(Fact { place: stop.place, value })
  }

  facts
}

// The rest is only for claims.

// Whether this is a possible answer to a question that's on the route and isn't waiting.
internal spec fn Interview.takes(self, place: Place, value: Value) -> Bool {
  @stop(place) is some(stop)
    and stop.context is not none
    and stop.question.kind.normalize(value) is not none
}

// The memory that an edit leads to, or none if it's refused.
internal fn Interview.memory_after(self, change: Edit) -> Memory? {
  outcome = edits.outcome(@form, @snapshot(), change) catch _ { return none }
  outcome.memory
}

// Whether each place's values are all still together, at some place of the same question. Only the
// section's own count, list or yes/no can lose an answer, or have one altered.
spec fn keeps_values(before: Interview, after: Interview, driver: Text) -> Bool {
  every place: Place {
    place.question == driver or before.stored(place).is_empty() or any moved: Place {
      moved.question == place.question
        and moves.have_same_values(after.stored(moved), before.stored(place))
    }
  }
}

// Any free text that stands can be corrected, unless two answers would clash, and nothing else.
spec fn Interview.can_correct(self, place: Place, new_text: Text) -> Bool {
  @stop(place) is some(stop)
    and stop.question.kind == :text
    and stop.status is :stands(:text(old_text))
    and not Respelling { place, old_text, new_text }.has_clash_in(@memory)
}

// Whether correcting a place would bring two different answers at the other into one context.
spec fn Interview.has_clash_at(self, other: Place, place: Place, new_text: Text) -> Bool {
  @value(place) is some(:text(old_text))
    and Respelling { place, old_text, new_text }.confuses(other, @stored(other))
}

// Whether just that place's old text has been respelled. No answer is lost or invented, and each is
// still the one for its circumstances, as respelled.
spec fn is_respelled(before: Interview, after: Interview, place: Place, new_text: Text) -> Bool {
  some(:text(old_text)) = before.value(place) else return false
  respelling = Respelling { place, old_text, new_text }
  (every other: Place {
    respelling.turns(other, before.stored(other), after.stored(other))
  }) and respelling.keeps_all(before.memory, after.memory)
}

// Whether a preview says exactly how two states of an interview differ, apart from at one place.
internal spec fn foretells(
  preview: Preview,
  before: Interview,
  after: Interview,
  changed: Place,
) -> Bool {
  preview.next == after.next()?.place
    and preview.is_route_known == after.is_route_known()
    and every place: Place {
      preview.tells_of(
        place,
        fates.news_of(before.form, before.snapshot(), after.snapshot(), changed, place),
      )
    }
}
