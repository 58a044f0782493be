// Decides whether a round can be removed, put back or renamed, or a spelling corrected, and what
// the memory is afterward.

part removals

import ./corrections { Correction }
import ./fates { Fate, Preview, Snapshot }
import ./form { Form }
import ./memory { Context, Memory, RemovedRound }
import ./moves { Move }
import ./route { Route, Stop }
import ./sections { Section }
import ./values { Place, Value, removed_prefix }

// A section is named by the place of its count or list. An "add another" section is named by its
// yes/no question, and the rounds around the section.
pub type Edit =
  | remove(section: Place, round: Int)
  | put_back(section: Place)
  | rename(list: Place, item: Text, new_name: Text)
  | correct(place: Place, new_text: Text)

internal spec fn Edit.named(self) -> Place {
  match self {
    :remove(named, _) | :put_back(named) | :rename(named, _, _) | :correct(named, _) => named
  }
}

// Each case has the place that the edit named, but `answers_clash` has that of the two answers.
pub type EditRefusal =
  | no_such_section(Place)
  | driver_does_not_stand(Place)
  | no_such_round(Place)
  | no_such_item(Place)
  | nothing_to_put_back(Place)
  | count_out_of_range(Place)
  | only_round(Place)
  | cannot_say_yes(Place)
  | rounds_on_hold(Place)
  | would_go_dormant(Place)
  | name_in_use(Place)
  | not_free_text(Place)
  | no_standing_answer(Place)
  | answers_clash(Place)

// This leaves out the refused names and texts, which may be private.
EditRefusal is Shown {
  fn text(self) -> Text {
    match self {
      :no_such_section(place) => "{place} doesn't name a section that can be edited in this way"
      :driver_does_not_stand(place) | :no_standing_answer(place) =>
        "{place} has no answer that stands"
      :no_such_round(place) => "the section of {place} has no such round on the route"
      :no_such_item(place) => "{place} has no such item"
      :nothing_to_put_back(place) => "the section of {place} has no removed round"
      :count_out_of_range(place) => "{place} would leave its range"
      :only_round(place) => "the section of {place} would have no round left"
      :cannot_say_yes(place) => "{place} can't be answered in the round before the returning one"
      :rounds_on_hold(place) => "the section of {place} has rounds on hold, which come first"
      :would_go_dormant(place) => "a no to {place} would hide answers of the returning round"
      :name_in_use(place) => "something that's stored for {place} already has that name"
      :not_free_text(place) => "{place} isn't a free-text question of this form"
      :answers_clash(place) => "{place} has different answers under the two spellings"
    }
  }
}

// The state that an edit leads to. `answered` has the counts and yes/nos that it gives answers to,
// or the text that it corrects.
pub data Outcome { memory: Memory, route: Route, rewrite: Rewrite, answered: List<Place> }

// What an edit does throughout the memory.
pub type Rewrite = move(Move) | correction(Correction)

fn Rewrite.place(self, form: Form, place: Place) -> Place {
  match self {
    :move(move) => move.place(form, place)
    :correction(_) => place
  }
}

fn Rewrite.context(self, form: Form, context: Context) -> Context {
  match self {
    :move(move) => move.context(form, context)
    :correction(correction) => correction.context(context)
  }
}

pub fn outcome(form: Form, before: Snapshot, change: Edit) -> Outcome fails EditRefusal {
  claim if succeeds { result.comes_from(form, before.memory, change.named()) }
  claim if succeeds {
    (result.rewrite is :correction(_)) == (change is :correct(_, _))
  }

  match change {
    :remove(named, number) => remove(form, before, numbered_section(form, named), number)
    :put_back(named) => put_back(form, before, numbered_section(form, named))
    :rename(list, item, new_name) => rename(form, before, list, item, new_name)
    :correct(place, new_text) => correct(form, before, place, new_text)
  }
}

// Compares the two states as `fates.compare` does, but with the old one under its new names and
// spellings, so that what merely moves or is respelled is no news.
pub fn preview(form: Form, before: Snapshot, after: Outcome) -> Preview {
  claim result.comes_true(form, after.memory, after.route)

  var old_fates = Map<Place, Fate>(), taken_away = List<Place>()
  for place, fate in fates.of(form, before.memory, before.route) {
    new_place = after.rewrite.place(form, place)
    is_taken = form.is_removed(new_place) and not form.is_removed(place)
    if is_taken and not before.memory.at(place).is_empty() { taken_away.push(place) }

    // What's taken away has a list of its own, and isn't also said to go dormant.
    old_fates[new_place] = if is_taken { :dormant } else { fate }
  }

  old_stops = before.route.stops.map(stop => Stop {
    ..stop,
    place: after.rewrite.place(form, stop.place),
    context: stop.context.map(context => after.rewrite.context(form, context)),
  })

  reached = fates.newly_reached(Route { stops: old_stops, gaps: [] }, after.route)
  new_fates = fates.of(form, after.memory, after.route)
  Preview { ..fates.news(old_fates, new_fates, reached, after.route, after.answered), taken_away }
}

fn rename(form: Form, before: Snapshot, list: Place, item: Str, new_name: Str) -> Outcome
    fails EditRefusal {
  claim if succeeds { result.comes_from(form, before.memory, list) }

  section = Section.find(form, list) else fail :no_such_section(list)
  if section.kind != :free_list { fail :no_such_section(list) }
  :items(items) = driver_value(before.route, list) else panic("a standing answer fits its question")
  if not items.has(item) { fail :no_such_item(list) }
  if uses_name(form, before.memory, section, new_name) { fail :name_in_use(list) }

  move = Move { section, renaming: :item(item, new_name) }
  store_and_retrace(form, move, move.applied_to(form, before.memory), none)
}

fn correct(form: Form, before: Snapshot, place: Place, new_text: Str) -> Outcome fails EditRefusal {
  claim if succeeds { result.comes_from(form, before.memory, place) }

  if not form.is_free_text(place.question) { fail :not_free_text(place) }
  standing = before.route.stop(place)?.status.value() else fail :no_standing_answer(place)
  :text(old_text) = standing else panic("a standing answer fits its question")

  correction = Correction { place, old_text, new_text }
  if correction.first_clash(before.memory) is some(other) { fail :answers_clash(other) }
  memory = if new_text == old_text {
    before.memory
  } else {
    correction.applied_to(form, before.memory)
  }

  Outcome {
    route: route.retrace(form, memory),
    memory,
    rewrite: :correction(correction),
    answered: [place],
  }
}

// Stores the reply, if there is one, and finds the new route. `answered` has any earlier reply's
// place.
fn store_and_retrace(
  form: Form,
  move: Move,
  take memory: Memory,
  reply: Reply?,
  take answered: List<Place> = [],
) -> Outcome {
  claim result.route == route.retrace(form, result.memory)
    and identical(result.rewrite, :move(move))
  claim every place: Place {
    place == reply?.place or result.memory.at(place) == (old memory).at(place)
  }

  if reply is some(given) {
    memory.store(given.place, given.context, given.value)
    answered.push(given.place)
  }

  Outcome { route: route.retrace(form, memory), memory, rewrite: :move(move), answered }
}

fn driver_value(route: Route, driver: Place) -> Value fails EditRefusal {
  route.stop(driver)?.status.value() else fail :driver_does_not_stand(driver)
}

// An answer that an edit gives. Its context is from before the edit, which is right as long as it
// comes before all that moves.
data Reply { place: Place, context: Context, value: Value }

// Returns none if `answer` would refuse it.
fn reply_to(route: Route, place: Place, value: Value) -> Reply? {
  stop = try route.stop(place)
  Reply { place, context: try stop.context, value: try stop.question.kind.normalize(value) }
}

// Whether anything that's stored for a list has this name, as an item or a round.
fn uses_name(form: Form, memory: Memory, section: Section, name: Str) -> Bool {
  var is_used = false
  memory.each_mention((place, value) => {
    is_item = place == section.named and value is :items(items) and items.has(name)
    is_round = section.depths_in(form, place).any(depth => place.rounds[depth] == name)
    if is_item or is_round { is_used = true }
  })

  is_used
}

// The rest is only for claims.

// Whether this has the earlier answers, as an edit of the named place leaves them, and their route.
pub spec fn Outcome.comes_from(self, form: Form, before: Memory, named: Place) -> Bool {
  @route == route.retrace(form, @memory) and match @rewrite {
    :move(move) => move.section.named == named and move.keeps(form, before, @memory)
    :correction(correction) => correction.place == named
  }
}
