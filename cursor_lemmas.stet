// What proofs know about a cursor. None of this is compiled.

part of cursor

// Whether nothing so far is unsettled or undecided.
pub spec fn Cursor.is_clear(self) -> Bool {
  @gaps.is_empty() and every key: Place { not @is_unsettled(key) }
}

// Whether the question that it's at, if any, can be asked.
pub spec fn Cursor.can_ask(self) -> Bool {
  if @slot is some(slot) { slot.context is not none } else { true }
}

// Whether the question that it's at, if any, is one of this form's.
pub spec fn Cursor.is_on(self, form: Form) -> Bool {
  if @slot is some(slot) {
    form.asks(slot.question) and slot.place.question == slot.question.id
  }
}

// Sections

// Whether the cursor is in a round of just those sections that the form has around a position. One
// that ends there may not have been left yet.
spec fn Cursor.is_inside(self, form: Form, position: Int) -> Bool {
  @rounds.size == @sections.size and surround(@sections, form, position)
}

spec fn Cursor.is_strictly_inside(self, form: Form, position: Int) -> Bool {
  @is_inside(form, position) and every section in @sections { position < section.end }
}

spec fn surround(sections: [Section], form: Form, position: Int) -> Bool {
  (every section in sections {
    section.start < position <= section.end and form.section_end(section.start) == section.end
  })
    and (every later in 0..sections.size {
      every at in 0..later { sections[at].start < sections[later].start }
    })
    and has_all_around(sections, form, position)
    and every section in sections { has_all_around(sections, form, section.start) }
}

spec fn has_all_around(sections: [Section], form: Form, position: Int) -> Bool {
  every start in 0..position {
    form.section_end(start) <= position or any section in sections { section.start == start }
  }
}

// Whether its position and rounds are those of the question that it's at, if any.
pub spec fn Cursor.is_placed(self, form: Form) -> Bool {
  if @slot is some(slot) {
    @is_strictly_inside(form, @position)
      and form.instruction(@position) is :ask(question)
      and question == slot.question
      and slot.place.rounds == @rounds
      and @rounds.size == form.depth_of(slot.question.id)
  }
}

// Counting the open sections that start before a question finds those that it shares.
proof fn counts_shared_sections(sections: [Section], form: Form, earlier: Int, later: Int) {
  require surround(sections, form, later), every section in sections { later < section.end }
  require 0 <= earlier <= later
  decreases earlier

  claim sections.count(section => section.start < earlier) == form.sections_around(earlier, later)

  if earlier > 0 {
    last = earlier - 1
    counts_shared_sections(sections, form, last, later)
  }
}

// Contexts

// Where the cursor looks for the answers to a question.
spec fn Cursor.key_for(self, form: Form, id: Text) -> Place {
  depth = @sections.count(section => section.start < (form.find(id) else 0))
  Place { question: id, rounds: @rounds.first_items(depth) }
}

// Whether something that's listed under a key has no standing answer.
pub spec fn Cursor.is_unsettled(self, key: Place) -> Bool {
  @found.get(key) is some(found) and found.is_unsettled
}

spec fn Cursor.lists(self, key: Place, index: Size) -> Bool {
  @found.get(key) is some(found) and found.answers.has(index)
}

// Whether one settled answer is another, or has it in its context.
spec fn Cursor.rests_on(self, index: Size, other: Size) -> Bool {
  index == other or (@settled.get(index) is some(settled) and settled.basis.has(other))
}

spec fn Cursor.reaches(self, key: Place, other: Size) -> Bool {
  any index: Size { @lists(key, index) and @rests_on(index, other) }
}

// Whether a fact is one of the answers under a key, or is in one's context.
pub spec fn Cursor.knows(self, key: Place, fact: Fact) -> Bool {
  any index, settled in @settled { settled.fact == fact and @reaches(key, index) }
}

// Whether every index is in range, and each basis has the bases of all that's in it.
spec fn Cursor.is_sound(self) -> Bool {
  (every key: Place {
    every index: Size { not @lists(key, index) or index < @settled.size }
  })
    and every settled in @settled {
      every index in settled.basis {
        index < @settled.size and every other in @settled[index].basis { settled.basis.has(other) }
      }
    }
}

// Whether this is the context that a question has here, if it has one.
spec fn Cursor.gives_context(self, form: Form, question: Question, context: Context?) -> Bool {
  (context is none) == (any id in question.depends_on { @is_unsettled(@key_for(form, id)) })
    and if context is some(facts) {
      every fact: Fact {
        facts.has(fact) == any id in question.depends_on { @knows(@key_for(form, id), fact) }
      }
    }
}

pub spec fn Cursor.is_informed(self, form: Form) -> Bool {
  @is_sound() and if @slot is some(slot) { @gives_context(form, slot.question, slot.context) }
}

// Whether the cursor has the same answers as it had earlier, and has at most found more unsettled.
spec fn Cursor.has_only_moved(self, earlier: Cursor) -> Bool {
  identical(@settled, earlier.settled)
    and (every key: Place {
      every index: Size { @lists(key, index) == earlier.lists(key, index) }
    })
    and every key: Place { @is_unsettled(key) or not earlier.is_unsettled(key) }
}

// Whether an answer, or the lack of one, has been listed under the first few of a question's keys.
spec fn Cursor.has_noted(self, earlier: Cursor, id: Text, answer: Size?, depths: Int) -> Bool {
  every key: Place {
    is_its_key =
      key.question == id and key.rounds.size < depths and key.rounds.is_prefix_of(@rounds)
    @is_unsettled(key) == (earlier.is_unsettled(key) or (is_its_key and answer is none))
      and every index: Size {
        @lists(key, index) == (earlier.lists(key, index) or (is_its_key and answer == index))
      }
  }
}

// Whether the cursor knows what it did earlier, and what became of one more question.
pub spec fn Cursor.has_learned(self, earlier: Cursor, slot: Slot, value: Value?) -> Bool {
  (every key: Place {
    every fact: Fact {
      @knows(key, fact)
        == (earlier.knows(key, fact)
          or (slot.place.is_under(key) and passes_on(slot.place, slot.context, value, fact)))
    }
  })
    and every key: Place {
      if earlier.is_unsettled(key) or (value is none and slot.place.is_under(key)) {
        @is_unsettled(key)
      }
    }
}

// Whether a question puts this fact in the context of one that depends on it.
pub spec fn passes_on(place: Place, context: Context?, value: Value?, fact: Fact) -> Bool {
  value is not none
    and context is some(facts)
    and ((fact.place == place and fact.value == value) or facts.has(fact))
}

// A question's context comes from the rounds that it shares with those that it depends on.
pub proof fn looks_in_shared_rounds(cursor: Cursor, form: Form, slot: Slot, context: Context) {
  require cursor.is_on(form), cursor.is_placed(form), cursor.is_informed(form)
  require cursor.slot == slot, slot.context == context

  claim every id in slot.question.depends_on {
    not cursor.is_unsettled(form.meaning_of(id, slot.place))
  }

  claim every fact: Fact {
    context.has(fact)
      == any id in slot.question.depends_on { cursor.knows(form.meaning_of(id, slot.place), fact) }
  }

  prove every id in slot.question.depends_on {
    cursor.key_for(form, id) == form.meaning_of(id, slot.place)
  } by {
    counts_shared_sections(cursor.sections, form, form.find(id) else 0, cursor.position)
  }
}
