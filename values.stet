// What an answer can be, and where in a form it belongs.

import json { Json }

pub type Value = yes_no(Bool) | number(Int) | text(Text) | items(List<Text>)

pub Value is Json

Value is Shown {
  fn text(self) -> Text {
    match self {
      :yes_no(is_yes) => if is_yes { "yes" } else { "no" }
      :number(number) => "{number}"
      :text(text) => text
      :items(items) => items.join(", ")
    }
  }
}

// The values that a question takes. `one_of` is answered with a text, and `many_of` and `list` with
// items. A number's range includes both ends.
pub type Kind =
  | yes_no
  | number(low: Int, high: Int)
  | text
  | one_of(List<Text>)
  | many_of(List<Text>)
  | list

// Items can't repeat, because each one may name a round of a repeated section.
pub fn Kind.accepts(self, value: Value) -> Bool {
  match self {
    :yes_no => value is :yes_no(_)
    :number(low, high) => value is :number(number) and low <= number <= high
    :text => value is :text(_)
    :one_of(options) => value is :text(choice) and options.has(choice)
    :many_of(options) => {
      value is :items(items) and are_distinct(items) and items.all(item => options.has(item))
    }
    :list => value is :items(items) and are_distinct(items)
  }
}

// Whether a value fits, and is written as it would be stored. The choices of a `many_of` are
// sorted, so that ticking the same boxes in another order isn't a change.
internal fn Kind.is_normal(self, value: Value) -> Bool {
  @accepts(value) and (self is not :many_of(_) or (value is :items(items) and items.is_sorted()))
}

// Returns the value as it's stored, or none if it doesn't fit.
pub fn Kind.normalize(self, value: Value) -> Value? {
  claim (result is not none) == @accepts(value)
  claim if result is some(stored) { @is_normal(stored) }
  claim if @is_normal(value) { result == value }

  // Nothing but the order of a `many_of`'s choices is ever altered.
  claim if result is some(stored) and stored != value {
    self is :many_of(_)
      and value is :items(given)
      and stored is :items(kept)
      and is_permutation(kept, given)
  }

  if @is_normal(value) { return value }
  :items(items) = value else return none
  sorted = items.sorted()
  proof permutation_distinct(sorted, items, item => item)
  if self is :many_of(_) and @is_normal(:items(sorted)) { :items(sorted) } else { none }
}

pub fn are_distinct(items: [Text]) -> Bool { Set.of(items).size == items.size }

// One asking of a question. `rounds` has a name for each repeated section that the question is in,
// outermost first.
pub data Place { question: Text, rounds: List<Text> = [] }

pub Place is Ordered
pub Place is Json

Place is Shown {
  fn text(self) -> Text { @question + @rounds.map(round => "[{round}]").join("") }
}

// A removed round's name is this and a number. No counted or "add another" round has such a name.
pub const removed_prefix = "removed #"

// A place, and the value that it has.
pub data Fact { place: Place, value: Value }

pub Fact is Json

Fact is Shown {
  fn text(self) -> Text { "{@place} = {@value}" }
}
