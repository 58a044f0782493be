// Imitates the release that went ahead with a correction whose answers clashed. That's the only way
// to come by a save that has superseded answers.

import json { Json }
import ../../retrace { Answer, Memory, Place, Step }
import ./corrections { Group, Respelling, groups_after }
import ./route { Model, replayed }

// Of the answers that end up with one context, the leader supersedes the others.
pub fn corrected(model: Model, steps: [Step], mend: Respelling) -> Model {
  log = groups_after(model, mend).flat_map(group => {
    Group { ..group, values: [group.leader] + group.values }.entries()
  })

  replayed(steps, log, model.removals)
}

data Saved is Json { answers: Map<Place, List<Answer>>, removed: json.RawJson }

// Returns the memory with the model's answers in place of its own.
pub fn saved(model: Model, memory: Memory) -> Memory {
  var stored = json.decode<Saved>(json.encode(memory))
  for place in stored.answers.keys() {
    stored.answers[place] = model.stored(place).map(entry => {
      Answer { value: entry.value, context: entry.context.keys().sorted_by(fact => fact.place) }
    })
  }

  json.decode(json.encode(stored))
}
