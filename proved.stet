// Rules about several calls. This file is only here for its proofs, and users can't import it.

import json
import ./memory
import ./retrace { Interview, Memory, Place, Value }

// Changing an answer and changing it straight back is always allowed, and leaves no trace.
pub fn change_and_change_back(edit interview: Interview, place: Place, value: Value) {
  claim succeeds and identical(interview, old interview)

  original = interview.value(place) else return
  proof {
    if interview.stop(place) is some(stop)
        and stop.context is some(context)
        and stop.question.kind.normalize(value) is some(changed) {
      memory.storing_is_undone(interview.memory, place, context, changed, original)
    }
  }

  interview.answer(place, value) catch _ { return }
  interview.answer(place, original)
}

// What's saved reads back as it was.
pub proof fn saving_loses_nothing(saved: Memory) {
  claim json.decode<Memory>(json.encode(saved)) == saved
}
