// What proofs know about a cursor. None of this is compiled.

part of cursor

// Whether nothing so far is unsettled or undecided.
pub spec fn Cursor.is_clear(self) -> Bool {
  @gaps.is_empty() and every key: Lookup { not @is_unsettled(key) }
}

// Whether the question that it's at, if any, can be asked.
pub spec fn Cursor.can_ask(self) -> Bool {
  if @slot is some(slot) { slot.context is not none } else { true }
}

// Whether the question that it's at, if any, is one of this form's.
pub spec fn Cursor.is_on(self, form: Form) -> Bool {
  if @slot is some(slot) {
    form.asks(slot.question) and slot.place.question == slot.question.id
  }
}

// Sections

// Whether the cursor is in a round of just those sections that the form has around a position. One
// that ends there may not have been left yet.
spec fn Cursor.is_inside(self, form: Form, position: Int) -> Bool {
  @rounds.size == @sections.size and surround(@sections, form, position)
}

spec fn Cursor.is_strictly_inside(self, form: Form, position: Int) -> Bool {
  @is_inside(form, position) and every section in @sections { position < section.end }
}

spec fn surround(sections: [OpenSection], form: Form, position: Int) -> Bool {
  (every section in sections {
    section.start < position <= section.end and form.section_end(section.start) == section.end
  })
    and (every later in 0..sections.size {
      every at in 0..later { sections[at].start < sections[later].start }
    })
    and has_all_around(sections, form, position)
    and (every section in sections { has_all_around(sections, form, section.start) })
    and every depth, section in sections { form.scope_at(section.start).size == depth }
}

spec fn has_all_around(sections: [OpenSection], form: Form, position: Int) -> Bool {
  every start in 0..position {
    form.section_end(start) <= position or any section in sections { section.start == start }
  }
}

// Whether its position and rounds are those of the question that it's at, if any.
pub spec fn Cursor.is_placed(self, form: Form) -> Bool {
  if @slot is some(slot) {
    @is_strictly_inside(form, @position)
      and form.instruction(@position) is :ask(question)
      and question == slot.question
      and slot.place.rounds == @rounds
      and @rounds.size == form.scope_at(@position).size
  }
}

// The form's scope at a position has a series for each section that's open there.
proof fn has_scope_of_sections(sections: [OpenSection], form: Form, position: Int) {
  require surround(sections, form, position), every section in sections { position < section.end }
  require form.instruction(position) is not none

  claim form.scope_at(position).size == sections.size
}

// A section that's around two positions is at the same depth in both scopes, and only there.
proof fn pairs_with_itself(
  sections: [OpenSection],
  form: Form,
  earlier: Int,
  later: Int,
  depth: Int,
) {
  require surround(sections, form, later), every section in sections { later < section.end }
  require 0 <= earlier <= later
  require 0 <= depth < sections.count(section => section.start < earlier)

  claim form.scope_at(earlier).get(depth) is some(series)
    and form.scope_at(later).find(series) == depth

  counts_a_prefix(sections, earlier, depth)
}

proof fn counts_a_prefix(sections: [OpenSection], earlier: Int, depth: Int) {
  require every later in 0..sections.size {
    every at in 0..later { sections[at].start < sections[later].start }
  }

  require 0 <= depth < sections.count(section => section.start < earlier)
  decreases sections.size

  claim sections[depth].start < earlier

  if depth < sections.size - 1 and sections[sections.size - 1].start >= earlier {
    counts_a_prefix(sections[..sections.size - 1], earlier, depth)
  }
}

// Contexts

// How many of the open sections are around an earlier position too.
spec fn Cursor.around_both(self, position: Size) -> Int {
  @sections.count(section => section.start < position)
}

// Where the cursor looks for the answers to a question.
pub spec fn Cursor.key_for(self, form: Form, id: Text) -> Lookup {
  opaque

  position = form.find(id) else 0
  rounds = List.filled_by(form.scope_at(position).size, depth => @round_for(form, position, depth))
  Lookup { position, rounds }
}

spec fn Cursor.round_for(self, form: Form, position: Size, depth: Int) -> Text? {
  if depth < @around_both(position) { return @rounds.get(depth) }
  @rounds.get(try form.scope_at(@position).find(try form.scope_at(position).get(depth)))
}

// Whether something that a key stands for is unsettled, or in a section that's undecided.
spec fn Cursor.waits_for(self, key: Lookup) -> Bool {
  @is_unsettled(key) or @is_hidden(key, @around_both(key.position))
}

spec fn Cursor.is_hidden(self, key: Lookup, open_count: Int) -> Bool {
  key.rounds.find_last_where(round => round is not none) is some(innermost)
    and any depth in open_count..innermost + 1 {
      @is_unsettled(Lookup { position: key.position, rounds: key.rounds[..depth] })
    }
}

// Whether something that's listed under a key has no standing answer.
pub spec fn Cursor.is_unsettled(self, key: Lookup) -> Bool {
  @found.get(key) is some(found) and found.is_unsettled
}

spec fn Cursor.lists(self, key: Lookup, index: Size) -> Bool {
  @found.get(key) is some(found) and found.answers.has(index)
}

// Whether one settled answer is another, or has it in its context.
spec fn Cursor.rests_on(self, index: Size, other: Size) -> Bool {
  index == other or (@settled.get(index) is some(settled) and settled.basis.has(other))
}

spec fn Cursor.reaches(self, key: Lookup, other: Size) -> Bool {
  any index: Size { @lists(key, index) and @rests_on(index, other) }
}

// Whether a fact is one of the answers under a key, or is in one's context.
pub spec fn Cursor.knows(self, key: Lookup, fact: Fact) -> Bool {
  any index, settled in @settled { settled.fact == fact and @reaches(key, index) }
}

// Whether every index is in range, and each basis has the bases of all that's in it.
spec fn Cursor.is_sound(self) -> Bool {
  (every key: Lookup {
    every index: Size { not @lists(key, index) or index < @settled.size }
  })
    and every settled in @settled {
      every index in settled.basis {
        index < @settled.size and every other in @settled[index].basis { settled.basis.has(other) }
      }
    }
}

// Whether this is the context that a question has here, if it has one.
spec fn Cursor.gives_context(self, form: Form, question: Question, context: Context?) -> Bool {
  (context is none) == (any id in question.depends_on { @waits_for(@key_for(form, id)) })
    and if context is some(facts) {
      every fact: Fact {
        facts.has(fact) == any id in question.depends_on { @knows(@key_for(form, id), fact) }
      }
    }
}

pub spec fn Cursor.is_informed(self, form: Form) -> Bool {
  @is_sound() and if @slot is some(slot) { @gives_context(form, slot.question, slot.context) }
}

// Whether the cursor has the same answers as it had earlier, and has at most found more unsettled.
spec fn Cursor.has_only_moved(self, earlier: Cursor) -> Bool {
  identical(@settled, earlier.settled)
    and (every key: Lookup {
      every index: Size { @lists(key, index) == earlier.lists(key, index) }
    })
    and every key: Lookup { @is_unsettled(key) or not earlier.is_unsettled(key) }
}

// Whether an answer, or the lack of one, has been listed for these views of a question.
spec fn Cursor.has_noted(
  self,
  earlier: Cursor,
  position: Size,
  answer: Size?,
  views: [View],
) -> Bool {
  every key: Lookup {
    is_its_key = key.position == position
      and any view in views { is_seen_as(@rounds, view, key.rounds) }
    @is_unsettled(key) == (earlier.is_unsettled(key) or (is_its_key and answer is none))
      and every index: Size {
        @lists(key, index) == (earlier.lists(key, index) or (is_its_key and answer == index))
      }
  }
}

// Whether the cursor knows what it did earlier, and what became of one more question.
pub spec fn Cursor.has_learned(
  self,
  form: Form,
  earlier: Cursor,
  slot: Slot,
  value: Value?,
) -> Bool {
  (every key: Lookup {
    every fact: Fact {
      @knows(key, fact)
        == (earlier.knows(key, fact)
          or (key.covers(form, slot.place) and passes_on(slot.place, slot.context, value, fact)))
    }
  })
    and every key: Lookup {
      if earlier.is_unsettled(key) or (value is none and key.covers(form, slot.place)) {
        @is_unsettled(key)
      }
    }
}

// Whether a question puts this fact in the context of one that depends on it.
pub spec fn passes_on(place: Place, context: Context?, value: Value?, fact: Fact) -> Bool {
  value is not none
    and context is some(facts)
    and ((fact.place == place and fact.value == value) or facts.has(fact))
}

// A question looks for those that it depends on in just the rounds that it means.
pub proof fn looks_in_shared_rounds(
  cursor: Cursor,
  form: Form,
  slot: Slot,
  id: Text,
  other: Place,
) {
  require cursor.is_on(form), cursor.is_placed(form), cursor.slot == slot
  require slot.question.depends_on.has(id)
  require other.rounds.size == form.scope_of(other.question).size

  claim cursor.key_for(form, id).covers(form, other)
    == (other.question == id and form.means(slot.place, other))

  spec position = form.find(id) else 0
  spec key = cursor.key_for(form, id)
  spec earlier = form.scope_at(position)
  spec own = form.scope_at(cursor.position)
  prove form.find(id) == position and position < cursor.position
  prove form.scope_of(slot.place.question) == own
  prove key.position == position and key.rounds.size == earlier.size
  prove every depth, series in earlier {
    key.rounds[depth] == if own.find(series) is some(at) { cursor.rounds.get(at) } else { none }
  } by {
    if depth < cursor.around_both(position) {
      pairs_with_itself(cursor.sections, form, position, cursor.position, depth)
    }
  }

  if form.find(other.question) == position {
    prove other.question == id
    prove any view in form.views_at(position) { is_view(view, earlier, own) }
    prove every view in form.views_at(position) {
      if is_view(view, earlier, own) and form.means(slot.place, other) {
        is_seen_as(other.rounds, view, key.rounds)
      }
    }

    prove every view in form.views_at(position) {
      if is_seen_as(other.rounds, view, key.rounds) { form.means(slot.place, other) }
    }
  }
}
