// The programmer's description of the questions and the routing between them. It's checked once,
// and flattened into a list of instructions for a cursor to follow.

import ./values { Kind }

// `depends_on` has the ids of the earlier questions that give this one its meaning.
pub data Question { id: Text, text: Text, kind: Kind, depends_on: List<Text> = [] }

pub type Step = ask(Question)

// A mistake in a form. Each case has the id of the question concerned.
pub type FormError = repeated_id(Text) | not_earlier(Text) | unanswerable(Text)

FormError is Shown {
  fn text(self) -> Text {
    match self {
      :repeated_id(id) => "two questions have the id {id}"
      :not_earlier(id) => "{id} is used before it's asked, or isn't a question"
      :unanswerable(id) => "no value could answer {id}"
    }
  }
}

pub type Instruction = ask(Frozen<Question>)

pub type Form { instructions: List<Instruction> }

pub fn Form.new(steps: [Step]) -> Form fails FormError {
  var builder = Builder {}
  builder.add_steps(steps)
  Form { instructions: builder.instructions }
}

internal fn Form.instruction(self, position: Size) -> read Instruction? {
  @instructions.get(position)
}

// `kinds` has the questions that have been added so far, which are all that a step may refer to.
type Builder { instructions: List<Instruction> = [], kinds: Map<Text, Kind> = Map() }

fn Builder.add_steps(edit self, steps: [Step]) {
  for step in steps {
    match step {
      :ask(question) => @add_question(question)
    }
  }
}

fn Builder.add_question(edit self, question: Question) {
  if @kinds.has(question.id) { fail FormError.repeated_id(question.id) }
  if not is_answerable(question.kind) { fail FormError.unanswerable(question.id) }
  for id in question.depends_on { _ = @earlier_kind(id) }
  @kinds[question.id] = question.kind
  @instructions.push(:ask(Frozen.of(question)))
}

fn Builder.earlier_kind(self, id: Str) -> read Kind {
  from self

  @kinds.get(id) else fail FormError.not_earlier(id)
}

fn is_answerable(kind: Kind) -> Bool {
  match kind {
    :number(low, high) => low <= high
    :one_of(options) => not options.is_empty()
    :yes_no | :text | :many_of(_) | :list => true
  }
}
