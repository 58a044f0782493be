// What proofs know about a cursor. None of this is compiled.

part of cursor

// Whether nothing so far is unsettled or undecided.
pub spec fn Cursor.is_clear(self) -> Bool {
  @gaps.is_empty() and every _, found in @found { not found.is_unsettled }
}

// Whether the question that it's at, if any, can be asked.
pub spec fn Cursor.can_ask(self) -> Bool {
  if @slot is some(slot) { slot.context is not none } else { true }
}

// Whether the question that it's at, if any, is one of this form's.
pub spec fn Cursor.is_on(self, form: Form) -> Bool {
  if @slot is some(slot) {
    form.asks(slot.question) and slot.place.question == slot.question.id
  }
}

// Sections

// Whether the cursor is in a round of just those sections that the form has around a position. One
// that ends there may not have been left yet.
spec fn Cursor.is_inside(self, form: Form, position: Int) -> Bool {
  @rounds.size == @sections.size and surround(@sections, form, position)
}

spec fn Cursor.is_strictly_inside(self, form: Form, position: Int) -> Bool {
  @is_inside(form, position) and every section in @sections { position < section.end }
}

spec fn surround(sections: [Section], form: Form, position: Int) -> Bool {
  (every section in sections {
    section.start < position <= section.end and form.section_end(section.start) == section.end
  })
    and (every later in 0..sections.size {
      every at in 0..later { sections[at].start < sections[later].start }
    })
    and has_all_around(sections, form, position)
    and every section in sections { has_all_around(sections, form, section.start) }
}

spec fn has_all_around(sections: [Section], form: Form, position: Int) -> Bool {
  every start in 0..position {
    form.section_end(start) <= position or any section in sections { section.start == start }
  }
}

// Whether its position and rounds are those of the question that it's at, if any.
pub spec fn Cursor.is_placed(self, form: Form) -> Bool {
  if @slot is some(slot) {
    @is_strictly_inside(form, @position)
      and form.instruction(@position) is :ask(question)
      and question == slot.question
      and slot.place.rounds == @rounds
  }
}

// Counting the open sections that start before a question finds those that it shares.
proof fn counts_shared_sections(sections: [Section], form: Form, earlier: Int, later: Int) {
  require surround(sections, form, later), every section in sections { later < section.end }
  require 0 <= earlier <= later
  decreases earlier

  claim sections.count(section => section.start < earlier) == form.sections_around(earlier, later)

  if earlier > 0 {
    last = earlier - 1
    counts_shared_sections(sections, form, last, later)
    if sections.find_where(section => section.start == last) is some(at) {
      count_differs_at(
        sections,
        at,
        section => section.start < earlier,
        section => section.start < last,
      )
    } else {
      count_same(sections, section => section.start < earlier, section => section.start < last)
    }
  }
}

// The number of the cursor's rounds that it looks under for the answers to a question.
spec fn Cursor.depth_for(self, form: Form, id: Text) -> Int {
  @sections.count(section => section.start < (form.find(id) else 0))
}

pub proof fn looks_in_shared_rounds(cursor: Cursor, form: Form) {
  require cursor.is_placed(form)

  claim if cursor.slot is some(slot) {
    every id in slot.question.depends_on {
      cursor.depth_for(form, id) == form.shared_sections(id, slot.question.id)
    }
  }

  if cursor.slot is some(slot) {
    prove every id in slot.question.depends_on {
      cursor.depth_for(form, id) == form.shared_sections(id, slot.question.id)
    } by {
      counts_shared_sections(cursor.sections, form, form.find(id) else 0, cursor.position)
    }
  }
}
