// Decides whether a round can be removed, put back or renamed, and what the memory is afterward.

import ./fates { Snapshot }
import ./form { Form }
import ./memory { Memory }
import ./route { Route }
import ./sections { Move, Section }
import ./values { Place, Value }

// A section is named by the place of its count or list.
pub type Edit = rename(list: Place, item: Text, new_name: Text)

// Each case has the place that named the section.
pub type EditRefusal =
  | no_such_section(Place)
  | driver_does_not_stand(Place)
  | no_such_item(Place)
  | name_in_use(Place)

// This leaves out the refused names, which may be private.
EditRefusal is Shown {
  fn text(self) -> Text {
    match self {
      :no_such_section(place) => "{place} doesn't name a section that can be edited in this way"
      :driver_does_not_stand(place) => "{place} has no answer that stands"
      :no_such_item(place) => "{place} has no such item"
      :name_in_use(place) => "something that's stored for {place} already has that name"
    }
  }
}

// The state that an edit leads to.
pub data Outcome { memory: Memory, route: Route }

pub fn outcome(form: Form, before: Snapshot, change: Edit) -> Outcome fails EditRefusal {
  claim if succeeds { result.route == route.retrace(form, result.memory) }

  match change {
    :rename(list, item, new_name) => rename(form, before, list, item, new_name)
  }
}

fn rename(form: Form, before: Snapshot, list: Place, item: Str, new_name: Str) -> Outcome
    fails EditRefusal {
  section = Section.find(form, list) else fail :no_such_section(list)
  if section.kind != :free_list { fail :no_such_section(list) }
  :items(items) = driver_value(before.route, list) else panic("a standing answer fits its question")
  if not items.has(item) { fail :no_such_item(list) }
  if uses_name(form, before.memory, section, new_name) { fail :name_in_use(list) }

  memory = before.memory.moved(form, Move { section, renaming: :item(item, new_name) })
  Outcome { route: route.retrace(form, memory), memory }
}

fn driver_value(route: Route, driver: Place) -> Value fails EditRefusal {
  route.stop(driver)?.status.value() else fail :driver_does_not_stand(driver)
}

// Whether anything that's stored for a list has this name, as an item or a round.
fn uses_name(form: Form, memory: Memory, section: Section, name: Str) -> Bool {
  var is_used = false
  memory.each_fact((place, value) => {
    is_item = place == section.named and value is :items(items) and items.has(name)
    is_round = section.depths_in(form, place).any(depth => place.rounds[depth] == name)
    if is_item or is_round { is_used = true }
  })

  is_used
}
