// Finds the rounds that one answer drives, and says where an edit moves them.

import ./form { Form, Series }
import ./gaps { Gap }
import ./memory { Context }
import ./values { Fact, Place, Value }

pub type SectionKind = counted | add_another | free_list

// All the repeated sections that one answer drives, which an edit treats as one.
pub type Section {
  pub readonly kind: SectionKind,
  pub readonly named: Place,  // The driver's id, and the rounds around the count, list or section.
  driver: Size,               // This is the `driver` of each section's series.
  around: List<Series>,       // The series that `named` has a round of.
}

pub fn Section.find(form: Form, named: Place) -> Section? {
  position = try form.find(named.question)
  start = try form.first_section_driven_by(named.question)
  :block(block) = try form.instruction(start) else return none
  (kind, driver) = match block.opening {
    :times(_) => (SectionKind.counted, position)
    :while_yes(_) => (SectionKind.add_another, start)
    :for_each(_, :list) => (SectionKind.free_list, position)
    :for_each(_, _) | :when(_) => return none
  }

  around = form.scope(driver)
  if around.size != named.rounds.size { return none }
  Section { kind, named, driver, around }
}

// Returns the place of the count or list, or of the yes/no in this round.
pub fn Section.driver_in(self, round: Str) -> Place {
  var place = copy @named
  if @kind == :add_another { place.rounds.push(round) }
  place
}

// Returns which of a place's rounds are this section's. There are several if it's nested in itself,
// and none if the form no longer has the place.
pub fn Section.depths_in(self, form: Form, place: Place) -> List<Size> {
  scope = form.scope(form.find(place.question) else return [])
  if scope.size != place.rounds.size { return [] }

  // In another of the driver's own rounds, the same question has another answer.
  for at, series in @around {
    if scope.find(series).map(depth => place.rounds[depth] == @named.rounds[at]) != true {
      return []
    }
  }

  var depths = List<Size>()
  for depth, series in scope {
    if series.driver == @driver { depths.push(depth) }
  }

  depths
}

// Returns the number of the round that a place is in, of an "add another" section.
pub fn Section.number_at(self, form: Form, place: Place) -> Int? {
  number_of(place.rounds[try @depths_in(form, place).first()])
}

// Whether a gap is the rest of this "add another" section.
pub fn Section.ends_in(self, gap: Gap) -> Bool {
  gap.start == @driver and gap.rounds == @named.rounds
}

// What an edit does to the names of a section's rounds. The first two have the round's number, and
// the name that it has while it's removed.
pub type Renaming =
  | take_out(number: Int, name: Text)
  | put_in(number: Int, name: Text)
  | item(name: Text, new_name: Text)

fn Renaming.apply(self, round: Str) -> Text {
  match self {
    :take_out(number, name) => match number_of(round) {
      some(own) if own == number => name
      some(own) if own > number => "{own - 1}"
      else => round
    }
    :put_in(number, name) => match number_of(round) {
      // An old list's item may be the largest number. It takes the name that has come free.
      some(own) if own == Int.max_value() => name
      some(own) if own >= number => "{own + 1}"
      else => if round == name { "{number}" } else { round }
    }
    :item(name, new_name) => if round == name { new_name } else { round }
  }
}

// Putting a round in where it was taken out gives every round its old name.
pub proof fn putting_in_undoes_taking_out(number: Int, name: Text, round: Text) {
  require number >= 1, number_of(name) is none, round != name

  claim Renaming.put_in(number, name).apply(Renaming.take_out(number, name).apply(round)) == round
}

// A name such as "02" isn't a round's number. It was an item's, in another version of the form.
fn number_of(round: Str) -> Int? {
  number = try round.to_int()
  if round == "{number}" { number } else { none }
}

// Says what each thing that's stored is called after an edit.
pub data Move { section: Section, renaming: Renaming }

pub fn Move.place(self, form: Form, place: Place) -> Place {
  var rounds = copy place.rounds
  for depth in @section.depths_in(form, place) { rounds[depth] = @renaming.apply(rounds[depth]) }
  Place { question: place.question, rounds }
}

// This is `place` as a claim can call it. To a proof, it's none if the call doesn't return.
pub fn Move.destination(self, form: Form, place: Place) -> Place? { @place(form, place) }

// Only the section's own list has names of its rounds as values.
pub fn Move.value(self, place: Place, value: Value) -> Value {
  if @section.kind == :free_list and place == @section.named and value is :items(items) {
    return :items(items.map(item => @renaming.apply(item)))
  }

  value
}

// A context is sorted by place, so new names can change its order.
pub fn Move.context(self, form: Form, context: Context) -> Context {
  var facts = context.map(fact => Fact {
    place: @place(form, fact.place),
    value: @value(fact.place, fact.value),
  })

  facts.sort_with((a, b) => a.place < b.place)
  facts
}
