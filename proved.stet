// Rules about several calls. This file is only here for its proofs, and users can't import it.

import json
import ./memory
import ./retrace { Edit, Interview, Memory, Place, Preview, Value, foretells }

// Changing an answer and changing it straight back is always allowed, and leaves no trace.
pub fn change_and_change_back(edit interview: Interview, place: Place, value: Value) {
  claim succeeds and identical(interview, old interview)

  original = interview.value(place) else return
  proof {
    if interview.stop(place) is some(stop)
        and stop.context is some(context)
        and stop.question.kind.normalize(value) is some(changed) {
      memory.storing_is_undone(interview.memory, place, context, changed, original)
    }
  }

  interview.answer(place, value) catch _ { return }
  interview.answer(place, original)
}

// A preview says what the answer then does.
pub fn preview_and_answer(edit interview: Interview, place: Place, value: Value) -> Preview {
  claim succeeds == (old interview).takes(place, value)
  claim if succeeds { foretells(result, old interview, interview, place) }

  // No other answer stops counting, starts counting or is swapped without a warning.
  claim if succeeds {
    every other: Place {
      other == place
        or interview.value(other) == (old interview).value(other)
        or not result.tells_of(other, none)
    }
  }

  // No work comes as a surprise. A question that's then open was open already, or is listed.
  claim if succeeds {
    every other: Place {
      not is_open(interview, other)
        or is_open(old interview, other)
        or result.to_answer.has(other)
        or result.to_confirm.has(other)
        or result.on_hold.has(other)
    }
  }

  // An answer that goes on counting in the same context is never listed.
  claim if succeeds {
    every other: Place {
      interview.value(other) is none
        or interview.stop(other) != (old interview).stop(other)
        or result.tells_of(other, none)
    }
  }

  preview = interview.preview(place, value)
  interview.answer(place, value)
  preview
}

// An edit's preview is refused just when the edit is, and lists no fate that doesn't come true.
pub fn preview_and_apply(edit interview: Interview, change: Edit) -> Preview {
  claim succeeds == ((old interview).memory_after(change) is not none)
  claim if succeeds {
    result.next == interview.next()?.place
      and result.is_route_known == interview.is_route_known()
      and every place: Place {
        result.tells_of(place, none) or result.tells_of(place, interview.fates().get(place))
      }
  }

  preview = interview.preview_edit(change)
  interview.apply(change)
  preview
}

// Whether a question is on the route, and still has to be answered or confirmed.
spec fn is_open(interview: Interview, place: Place) -> Bool {
  interview.stop(place) is not none and interview.value(place) is none
}

// What's saved reads back as it was.
pub proof fn saving_loses_nothing(saved: Memory) {
  claim json.decode<Memory>(json.encode(saved)) == saved
}
