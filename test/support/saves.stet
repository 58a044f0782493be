// Builds large memories for the scripts. The answers go in by way of JSON, since each call of
// `answer` retraces the route.

import json { Json }
import retrace { Answer, Context, Memory, Place, Value }

// This has the same JSON as a memory with no removed rounds.
pub data Save is Json { answers: Map<Place, List<Answer>> = Map() }

pub fn Save.add(edit self, place: Place, take value: Value, take context: Context = []) {
  @answers.get_or_insert(place, []).push(Answer { value, context })
}

pub fn Save.memory(self) -> Memory { json.decode<Memory>(json.encode(self)) }
