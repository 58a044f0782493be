// Gives a section's rounds their new names, throughout the memory, when one is removed, put back or
// renamed.

import ./form { Form }
import ./memory { Answer, Context, Memory, RemovedRound }
import ./sections { Section, number_of }
import ./values { Fact, Place, Value }

// What an edit does to the names of a section's rounds. The first two have the round's number, and
// the name that it has while it's removed.
pub type Renaming =
  | take_out(number: Int, name: Text)
  | put_in(number: Int, name: Text)
  | item(name: Text, new_name: Text)

fn Renaming.apply(self, round: Str) -> Text {
  match self {
    :take_out(number, name) => match number_of(round) {
      some(own) if own == number => name
      some(own) if own > number => "{own - 1}"
      else => round
    }
    :put_in(number, name) => match number_of(round) {
      // An old list's item may be the largest number. It takes the name that has come free.
      some(own) if own == Int.max_value() => name
      some(own) if own >= number => "{own + 1}"
      else => if round == name { "{number}" } else { round }
    }
    :item(name, new_name) => if round == name { new_name } else { round }
  }
}

// Says what each thing that's stored is called after an edit.
pub data Move { section: Section, renaming: Renaming }

pub fn Move.place(self, form: Form, place: Place) -> Place {
  var rounds = copy place.rounds
  for depth in @section.depths_in(form, place) { rounds[depth] = @renaming.apply(rounds[depth]) }
  Place { question: place.question, rounds }
}

// Only the section's own list has names of its rounds as values.
fn Move.value(self, place: Place, value: Value) -> Value {
  if @section.kind == :free_list and place == @section.named and value is :items(items) {
    return :items(items.map(item => @renaming.apply(item)))
  }

  value
}

// A context is sorted by place, so new names can change its order.
pub fn Move.context(self, form: Form, context: Context) -> Context {
  var facts = context.map(fact => Fact {
    place: @place(form, fact.place),
    value: @value(fact.place, fact.value),
  })

  facts.sort_with((a, b) => a.place < b.place)
  facts
}

// Returns the same answers, in the same order, under the names that the move gives their rounds.
pub fn Move.applied_to(self, form: Form, memory: Memory) -> Memory {
  claim @keeps(form, memory, result)

  var moved = Map<Place, List<Answer>>()
  for place, answers in memory.answers {
    invariant every done, before in memory.answers {
      _rest.has(done)
        or (@destination(form, done) is some(to)
          and to.question == done.question
          and moved.get(to) is some(after)
          and (done == @section.named or have_same_values(after, before)))
    }

    new_place = @place(form, place)
    if moved.has(new_place) { panic("an edit never gives two rounds the same name") }
    moved[new_place] = answers.map(answer => Answer {
      value: @value(place, answer.value),
      context: @context(form, answer.context),
    })
  }

  removed =
    memory.removed.map(round => RemovedRound { ..round, driver: @place(form, round.driver) })
  Memory { answers: moved, removed }
}

// The rest is only for claims.

// This is `place` as a claim can call it. To a proof, it's none if the call doesn't return.
fn Move.destination(self, form: Form, place: Place) -> Place? { @place(form, place) }

// Whether each place's values are at its new place. It leaves out the question that drives the
// move.
pub spec fn Move.keeps(self, form: Form, before: Memory, after: Memory) -> Bool {
  every place: Place {
    not before.has(place)
      or place.question == @section.named.question
      or (@destination(form, place) is some(to)
        and to.question == place.question
        and have_same_values(after.at(to), before.at(place)))
  }
}

pub spec fn have_same_values(one: [Answer], other: [Answer]) -> Bool {
  one.size == other.size and every at, answer in one { answer.value == other[at].value }
}

// Putting a round in where it was taken out gives every round its old name.
pub proof fn putting_in_undoes_taking_out(number: Int, name: Text, round: Text) {
  require number >= 1, number_of(name) is none, round != name

  claim Renaming.put_in(number, name).apply(Renaming.take_out(number, name).apply(round)) == round
}
