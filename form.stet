// The programmer's description of the questions and the routing between them. It's checked once,
// and flattened into a list of instructions for a cursor to follow.

import ./values { Fact, Kind, Value }

// `depends_on` has the ids of the earlier questions that give this one its meaning.
pub data Question { id: Text, text: Text, kind: Kind, depends_on: List<Text> = [] }

// A test of earlier answers, which are named by their questions' ids. A question that the route
// skipped fails the first three tests, and one that was repeated passes if any of its answers does.
pub type Condition =
  | equals(Text, Value)
  | includes(Text, Text)
  | at_least(Text, Int)
  | custom(List<Text>, fn([Fact]) -> Bool)  // The function gets the answers to these questions.
  | all_of(List<Condition>)
  | any_of(List<Condition>)
  | none_of(List<Condition>)

pub type Step =
  | ask(Question)
  | when(Condition, List<Step>)
  | either(Condition, List<Step>, List<Step>)  // The first list is for when the condition holds.

// A mistake in a form. Each case has the id of the question concerned.
pub type FormError =
  | repeated_id(Text)
  | not_earlier(Text)
  | unanswerable(Text)
  | impossible_test(Text)

FormError is Shown {
  fn text(self) -> Text {
    match self {
      :repeated_id(id) => "two questions have the id {id}"
      :not_earlier(id) => "{id} is used before it's asked, or isn't a question"
      :unanswerable(id) => "no value could answer {id}"
      :impossible_test(id) => "a condition tests {id} for an answer that it can't have"
    }
  }
}

// A block's body is the instructions that follow it, up to the position `end`.
pub data Block { opening: Opening, end: Size }

pub type Opening = when(Condition)

pub type Instruction = ask(Frozen<Question>) | block(Block)

pub type Form { instructions: List<Instruction> }

pub fn Form.new(steps: [Step]) -> Form fails FormError {
  var builder = Builder {}
  builder.add_steps(steps)
  Form { instructions: builder.instructions }
}

internal fn Form.instruction(self, position: Size) -> read Instruction? {
  @instructions.get(position)
}

// `kinds` has the questions that have been added so far, which are all that a step may refer to.
type Builder { instructions: List<Instruction> = [], kinds: Map<Text, Kind> = Map() }

fn Builder.add_steps(edit self, steps: [Step]) {
  for step in steps {
    match step {
      :ask(question) => @add_question(question)
      :when(condition, body) => @add_branch(condition, body)
      :either(condition, body, otherwise) => {
        @add_branch(condition, body)
        @add_branch(:none_of([condition]), otherwise)
      }
    }
  }
}

fn Builder.add_question(edit self, question: Question) {
  if @kinds.has(question.id) { fail FormError.repeated_id(question.id) }
  if not is_answerable(question.kind) { fail FormError.unanswerable(question.id) }
  for id in question.depends_on { _ = @earlier_kind(id) }
  @kinds[question.id] = question.kind
  @instructions.push(:ask(Frozen.of(question)))
}

fn Builder.add_branch(edit self, condition: Condition, body: [Step]) {
  start = @instructions.size
  @instructions.push(:block(Block { opening: :when(@checked(condition)), end: start }))
  @add_steps(body)
  @close_block(start)
}

fn Builder.close_block(edit self, start: Size) {
  end = @instructions.size
  :block(block) = edit @instructions[start] else panic("a block was opened here")
  block.end = end
}

// Returns the condition with its values written as answers are stored. A test that can never pass
// is refused, as it's most likely a misspelled option, which would hide a whole branch.
fn Builder.checked(self, condition: Condition) -> Condition {
  match condition {
    :equals(id, value) => {
      :equals(id, @earlier_kind(id).normalize(value) else fail FormError.impossible_test(id))
    }
    :includes(id, item) => {
      if not @earlier_kind(id).accepts(:items([item])) { fail FormError.impossible_test(id) }
      condition
    }
    :at_least(id, least) => {
      is_possible = @earlier_kind(id) is :number(_, high) and least <= high
      if not is_possible { fail FormError.impossible_test(id) }
      condition
    }
    :custom(ids, _) => {
      for id in ids { _ = @earlier_kind(id) }
      condition
    }
    :all_of(parts) => :all_of(parts.map(part => @checked(part)))
    :any_of(parts) => :any_of(parts.map(part => @checked(part)))
    :none_of(parts) => :none_of(parts.map(part => @checked(part)))
  }
}

fn Builder.earlier_kind(self, id: Str) -> read Kind {
  from self

  @kinds.get(id) else fail FormError.not_earlier(id)
}

fn is_answerable(kind: Kind) -> Bool {
  match kind {
    :number(low, high) => low <= high
    :one_of(options) => not options.is_empty()
    :yes_no | :text | :many_of(_) | :list => true
  }
}
