// Retraces the route through a form from the stored answers.

import ./cursor { Cursor, Gap }
import ./form { Form, Question }
import ./memory { Context, Memory, Status }
import ./values { Place }

// A question on the route. `context` is none exactly when its status is `waiting`.
pub data Stop { question: Frozen<Question>, place: Place, context: Context?, status: Status }

pub data Route { stops: List<Stop>, gaps: List<Gap> }

pub fn retrace(form: Form, memory: Memory) -> Route {
  claim result.is_justified_by(memory)

  var stops = List<Stop>(), cursor = Cursor.start(form)
  while cursor.slot is some(slot) {
    invariant every stop in stops {
      memory.justifies(stop.status, stop.place, stop.question.kind, stop.context)
    }

    status = memory.status(slot.place, slot.question.kind, slot.context)
    stops.push(Stop { question: slot.question, place: slot.place, context: slot.context, status })
    cursor = cursor.after(form, status.value())
  }

  Route { stops, gaps: cursor.gaps }
}

// The first stop that doesn't stand is never waiting, since all that it could wait for stands.
pub fn Route.next(self) -> read Stop? { @stops.first_where(stop => stop.status is not :stands(_)) }

pub fn Route.stop(self, place: Place) -> read Stop? {
  from self

  @stops.first_where(stop => stop.place == place)
}

pub fn Route.is_known(self) -> Bool { @gaps.is_empty() }

pub spec fn Route.is_justified_by(self, memory: Memory) -> Bool {
  every stop in @stops {
    memory.justifies(stop.status, stop.place, stop.question.kind, stop.context)
  }
}
