// Finds the rounds that one answer drives.

import ./form { Form, Series }
import ./gaps { Gap }
import ./values { Place }

pub type SectionKind = counted | add_another | free_list

// All the repeated sections that one answer drives, which an edit treats as one.
pub type Section {
  pub readonly kind: SectionKind,
  pub readonly named: Place,  // The driver's id, and the rounds around the count, list or section.
  driver: Size,               // This is the `driver` of each section's series.
  around: List<Series>,       // The series that `named` has a round of.
}

pub fn Section.find(form: Form, named: Place) -> Section? {
  position = try form.find(named.question)
  start = try form.first_section_driven_by(named.question)
  :block(block) = try form.instruction(start) else return none
  (kind, driver) = match block.opening {
    :times(_) => (SectionKind.counted, position)
    :while_yes(_) => (SectionKind.add_another, start)
    :for_each(_, :list) => (SectionKind.free_list, position)
    :for_each(_, _) | :when(_) => return none
  }

  around = form.scope(driver)
  if around.size != named.rounds.size { return none }
  Section { kind, named, driver, around }
}

// Returns the place of the count or list, or of the yes/no in this round.
pub fn Section.driver_in(self, round: Str) -> Place {
  var place = copy @named
  if @kind == :add_another { place.rounds.push(round) }
  place
}

// Returns which of a place's rounds are this section's. There are several if it's nested in itself,
// and none if the form no longer has the place.
pub fn Section.depths_in(self, form: Form, place: Place) -> List<Size> {
  scope = form.scope(form.find(place.question) else return [])
  if scope.size != place.rounds.size { return [] }

  // In another of the driver's own rounds, the same question has another answer.
  for at, series in @around {
    if scope.find(series).map(depth => place.rounds[depth] == @named.rounds[at]) != true {
      return []
    }
  }

  var depths = List<Size>()
  for depth, series in scope {
    if series.driver == @driver { depths.push(depth) }
  }

  depths
}

// Returns the number of the round that a place is in, of an "add another" section.
pub fn Section.number_at(self, form: Form, place: Place) -> Int? {
  number_of(place.rounds[try @depths_in(form, place).first()])
}

// Whether a gap is the rest of this "add another" section.
pub fn Section.ends_in(self, gap: Gap) -> Bool {
  gap.start == @driver and gap.rounds == @named.rounds
}

// A name such as "02" isn't a round's number. It was an item's, in another version of the form.
pub fn number_of(round: Str) -> Int? {
  number = try round.to_int()
  if round == "{number}" { number } else { none }
}
