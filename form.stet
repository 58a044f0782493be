// The programmer's description of the questions and the routing between them. It's checked once,
// and flattened into a list of instructions for a cursor to follow.

import ./values { Fact, Kind, Place, Value, are_distinct }

// `depends_on` has the ids of the earlier questions that give this one its meaning.
pub data Question { id: Text, text: Text, kind: Kind, depends_on: List<Text> = [] }

// A test of earlier answers, which are named by their questions' ids. A question that the route
// skipped fails the first three tests, and one that was repeated passes if any of its answers does.
pub type Condition =
  | equals(Text, Value)
  | includes(Text, Text)
  | at_least(Text, Int)
  | custom(List<Text>, fn([Fact]) -> Bool)  // The function gets the answers to these questions.
  | all_of(List<Condition>)
  | any_of(List<Condition>)
  | none_of(List<Condition>)

// The last three are repeated sections, each driven by the question whose id it has. `for_each` has
// a round named after each item of an earlier `list` or `many_of`. The others' rounds are named
// "1", "2" and so on: `times` has as many as an earlier number says, and `while_yes` goes round
// again whenever a question inside it is answered with yes.
pub type Step =
  | ask(Question)
  | when(Condition, List<Step>)
  | either(Condition, List<Step>, List<Step>)  // The first list is for when the condition holds.
  | for_each(Text, List<Step>)
  | times(Text, List<Step>)
  | while_yes(Text, List<Step>)

// A mistake in a form. Each case has the id of the question concerned.
pub type FormError =
  | repeated_id(Text)
  | not_earlier(Text)
  | unanswerable(Text)
  | repeated_option(Text)
  | impossible_test(Text)
  | cannot_drive_section(Text)
  | too_many_rounds(Text)

FormError is Shown {
  fn text(self) -> Text {
    match self {
      :repeated_id(id) => "two questions have the id {id}"
      :not_earlier(id) => "{id} is used before it's asked, or isn't a question"
      :unanswerable(id) => "no value could answer {id}"
      :repeated_option(id) => "{id} lists an option twice"
      :impossible_test(id) => "a condition tests {id} for an answer that it can't have"
      :cannot_drive_section(id) => "{id} is of the wrong kind, or misplaced, for its section"
      :too_many_rounds(id) => "{id}'s range, times any around it, is more than max_rounds allows"
    }
  }
}

// A block's body is the instructions that follow it, up to the position `end`.
pub data Block { opening: Opening, end: Size }

pub type Opening = when(Condition) | for_each(Text, Kind) | times(Text) | while_yes(Text)

pub type Instruction = ask(Frozen<Question>) | block(Block)

pub type Form { instructions: List<Instruction>, positions: Map<Text, Size> }
  claim are_nested(@instructions, 0) and are_listed(@instructions, @positions)

// A `times` lays out all of its rounds as soon as it has its count, so one long number could fill
// the memory. `max_rounds` limits the top of its range, multiplied by those of the ones around it.
pub fn Form.new(steps: [Step], max_rounds: Size = 1_000_000) -> Form fails FormError {
  var builder = Builder { max_count: max_rounds }
  builder.add_steps(steps)
  Form { instructions: builder.instructions, positions: builder.positions }
}

internal fn Form.instruction(self, position: Size) -> read Instruction? {
  @instructions.get(position)
}

// Returns the position of a question's instruction.
internal fn Form.find(self, id: Str) -> Size? { @positions.get(id) }

type Builder {
  max_count: Int,  // This is what the `times` around the next step leave of `max_rounds`.
  instructions: List<Instruction> = [],
  positions: Map<Text, Size> = Map(),
  kinds: Map<Text, Kind> = Map(),  // The questions so far, which are all that a step may refer to.
  repeated: Set<Text> = Set(),  // Those in sections that have ended, so they may have many answers.
}

fn Builder.add_steps(edit self, steps: [Step]) {
  claim if succeeds { @continues(old self) }

  for step in steps {
    match step {
      :ask(question) => @add_question(question)
      :when(condition, body) => @add_branch(condition, body)
      :either(condition, body, otherwise) => {
        @add_branch(condition, body)
        @add_branch(:none_of([condition]), otherwise)
      }
      :for_each(id, body) => @add_for_each(id, body)
      :times(id, body) => @add_times(id, body)
      :while_yes(id, body) => @add_while_yes(id, body)
    }
  }
}

fn Builder.add_question(edit self, question: Question) {
  claim if succeeds { @continues(old self) }

  if @kinds.has(question.id) { fail FormError.repeated_id(question.id) }
  if not is_answerable(question.kind) { fail FormError.unanswerable(question.id) }
  if question.kind is (:one_of(options) | :many_of(options)) and not are_distinct(options) {
    fail FormError.repeated_option(question.id)
  }

  for id in question.depends_on { _ = @earlier_kind(id) }
  @kinds[question.id] = question.kind
  @positions[question.id] = @instructions.size
  @instructions.push(:ask(Frozen.of(question)))
}

fn Builder.add_branch(edit self, condition: Condition, body: [Step]) {
  claim if succeeds { @continues(old self) }

  _ = @add_block(:when(@checked(condition)), body)
}

fn Builder.add_for_each(edit self, id: Str, body: [Step]) {
  claim if succeeds { @continues(old self) }

  kind = @driver_kind(id)
  if kind is not (:list | :many_of(_)) { fail FormError.cannot_drive_section(id) }
  @end_section(@add_block(:for_each(id, kind), body))
}

fn Builder.add_times(edit self, id: Str, body: [Step]) {
  claim if succeeds { @continues(old self) }

  :number(low, high) = @driver_kind(id) else fail FormError.cannot_drive_section(id)
  if low < 0 { fail FormError.cannot_drive_section(id) }
  if high > @max_count { fail FormError.too_many_rounds(id) }

  outside = @max_count
  @max_count = outside / max(high, 1)
  @end_section(@add_block(:times(id), body))
  @max_count = outside
}

// The question has to be inside the section, or one yes would keep it going forever.
fn Builder.add_while_yes(edit self, id: Str, body: [Step]) {
  claim if succeeds { @continues(old self) }

  start = @add_block(:while_yes(id), body)
  is_inside = @positions.get(id) is some(position) and position > start
  if not is_inside or @driver_kind(id) != :yes_no { fail FormError.cannot_drive_section(id) }
  @end_section(start)
}

// Returns the block's position.
fn Builder.add_block(edit self, opening: Opening, body: [Step]) -> Size {
  claim if succeeds { @continues(old self) }

  start = @instructions.size
  @instructions.push(:block(Block { opening, end: start }))
  @add_steps(body)
  @instructions[start] = :block(Block { opening, end: @instructions.size })
  start
}

fn Builder.end_section(edit self, start: Size) {
  for instruction in @instructions[start..] {
    if instruction is :ask(question) { @repeated.add(question.id) }
  }
}

// A question can only drive a section if it has at most one answer there.
fn Builder.driver_kind(self, id: Str) -> Kind {
  if @repeated.has(id) { fail FormError.cannot_drive_section(id) }
  @earlier_kind(id)
}

// Returns the condition with its values written as answers are stored. A test that can never pass
// is refused, as it's most likely a misspelled option, which would hide a whole branch.
fn Builder.checked(self, condition: Condition) -> Condition {
  match condition {
    :equals(id, value) => {
      :equals(id, @earlier_kind(id).normalize(value) else fail FormError.impossible_test(id))
    }
    :includes(id, item) => {
      if not @earlier_kind(id).accepts(:items([item])) { fail FormError.impossible_test(id) }
      condition
    }
    :at_least(id, least) => {
      is_possible = @earlier_kind(id) is :number(_, high) and least <= high
      if not is_possible { fail FormError.impossible_test(id) }
      condition
    }
    :custom(ids, _) => {
      for id in ids { _ = @earlier_kind(id) }
      condition
    }
    :all_of(parts) => :all_of(parts.map(part => @checked(part)))
    :any_of(parts) => :any_of(parts.map(part => @checked(part)))
    :none_of(parts) => :none_of(parts.map(part => @checked(part)))
  }
}

fn Builder.earlier_kind(self, id: Str) -> read Kind {
  from self

  @kinds.get(id) else fail FormError.not_earlier(id)
}

fn is_answerable(kind: Kind) -> Bool {
  match kind {
    :number(low, high) => low <= high
    :one_of(options) => not options.is_empty()
    :yes_no | :text | :many_of(_) | :list => true
  }
}

// The rest is only for claims.

// Whether this is the one question that has its id.
internal spec fn Form.asks(self, question: Frozen<Question>) -> Bool {
  @positions.get(question.id) is some(at)
    and @instructions.get(at) is :ask(asked)
    and asked == question
}

// The end of the repeated section that starts at a position, or 0 if none does.
internal spec fn Form.section_end(self, start: Int) -> Int {
  if @instructions.get(start) is :block(block) and block.opening is not :when(_) {
    block.end
  } else {
    0
  }
}

// The number of repeated sections that are around both of two positions.
internal spec fn Form.sections_around(self, earlier: Int, later: Int) -> Int {
  range_list(0, earlier).count(start => @section_end(start) > later)
}

// The number of repeated sections that a question is in.
internal spec fn Form.depth_of(self, id: Text) -> Int {
  position = @positions.get(id) else 0
  @sections_around(position, position)
}

// What an earlier question's id means at a place: that question, in the place's own round of each
// section that they're both in.
internal spec fn Form.meaning_of(self, id: Text, place: Place) -> Place {
  depth = @sections_around(@positions.get(id) else 0, @positions.get(place.question) else 0)
  Place { question: id, rounds: place.rounds.first_items(depth) }
}

// A value that fits this kind, if any does.
internal spec fn example(kind: Kind) -> Value {
  match kind {
    :yes_no => :yes_no(true)
    :number(low, _) => :number(low)
    :text => :text("")
    :one_of(options) => :text(options.first() else "")
    :many_of(_) | :list => :items([])
  }
}

// The position after an instruction and its body.
spec fn end_of(instructions: [Instruction], at: Int) -> Int {
  if instructions.get(at) is :block(block) { block.end } else { at + 1 }
}

// Whether each block from this position on ends after all that's inside it.
spec fn are_nested(instructions: [Instruction], first: Int) -> Bool {
  every outer in first..instructions.size {
    outer < end_of(instructions, outer) <= instructions.size
      and every inner in outer..end_of(instructions, outer) {
        end_of(instructions, inner) <= end_of(instructions, outer)
      }
  }
}

// Whether each question can be found by its id, can be answered, and follows all that it depends
// on.
spec fn are_listed(instructions: [Instruction], positions: Map<Text, Size>) -> Bool {
  every at, instruction in instructions {
    if instruction is :ask(question) {
      positions.get(question.id) == at
        and is_answerable(question.kind)
        and every id in question.depends_on { positions.get(id) is some(earlier) and earlier < at }
    }
  }
}

spec fn Builder.is_sound(self) -> Bool {
  are_listed(@instructions, @positions)
    and (every id: Text { @kinds.has(id) == @positions.has(id) })
    and every _, at in @positions { at < @instructions.size }
}

// Whether whole steps have been added, and nothing else.
spec fn Builder.continues(self, earlier: Builder) -> Bool {
  earlier.instructions.size <= @instructions.size
    and (every at, instruction in earlier.instructions {
      identical(@instructions[at], instruction)
    })
    and are_nested(@instructions, earlier.instructions.size)
    and (@is_sound() or not earlier.is_sound())
}
