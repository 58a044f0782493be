// The programmer's description of the questions and the routing between them. It's checked once,
// and flattened into a list of instructions for a cursor to follow.

import ./values { Fact, Kind, Place, Value, are_distinct, removed_prefix }

// `depends_on` has the ids of the earlier questions that give this one its meaning.
pub data Question { id: Text, text: Text, kind: Kind, depends_on: List<Text> = [] }

// A test of earlier answers, which are named by their questions' ids. A question that the route
// skipped fails the first three tests, and one that was repeated passes if any of its answers does.
pub type Condition =
  | equals(Text, Value)
  | includes(Text, Text)
  | at_least(Text, Int)
  | custom(List<Text>, fn([Fact]) -> Bool)  // The function gets the answers to these questions.
  | all_of(List<Condition>)
  | any_of(List<Condition>)
  | none_of(List<Condition>)

// The last three are repeated sections, each driven by the question whose id it has. `for_each` has
// a round named after each item of an earlier `list` or `many_of`. The others' rounds are named
// "1", "2" and so on: `times` has as many as an earlier number says, and `while_yes` goes round
// again whenever a question inside it is answered with yes. Sections that have the same driver
// share their rounds.
pub type Step =
  | ask(Question)
  | when(Condition, List<Step>)
  | either(Condition, List<Step>, List<Step>)  // The first list is for when the condition holds.
  | for_each(Text, List<Step>)
  | times(Text, List<Step>)
  | while_yes(Text, List<Step>)

// A mistake in a form. Each case has the id of the question concerned.
pub type FormError =
  | repeated_id(Text)
  | not_earlier(Text)
  | unanswerable(Text)
  | repeated_option(Text)
  | impossible_test(Text)
  | cannot_drive_section(Text)
  | too_many_rounds(Text)

FormError is Shown {
  fn text(self) -> Text {
    match self {
      :repeated_id(id) => "two questions have the id {id}"
      :not_earlier(id) => "{id} is used before it's asked, or isn't a question"
      :unanswerable(id) => "no value could answer {id}"
      :repeated_option(id) => "{id} lists an option twice"
      :impossible_test(id) => "a condition tests {id} for an answer that it can't have"
      :cannot_drive_section(id) => "{id} is of the wrong kind, or misplaced, for its section"
      :too_many_rounds(id) => "{id}'s range, times any around it, is more than max_rounds allows"
    }
  }
}

// A block's body is the instructions that follow it, up to the position `end`.
pub data Block { opening: Opening, end: Size }

pub type Opening = when(Condition) | for_each(Text, Kind) | times(Text) | while_yes(Text)

pub type Instruction = ask(Frozen<Question>) | block(Block)

// The sections of one series share their rounds. `driver` is the position of the question that
// drives them, or of the section itself for a `while_yes`, which shares with none. `nesting` counts
// the sections around each that have the same driver, so nested ones pair off, outermost first.
pub data Series { driver: Size, nesting: Size }

// The series of each repeated section around an instruction, outermost first.
pub type Scope = List<Series>

// How a step sees an earlier question. For each section around that question, it says whether the
// step means just one round.
pub type View = List<Bool>

pub type Form {
  instructions: List<Instruction>,
  positions: Map<Text, Size>,
  scopes: List<Frozen<Scope>>,      // The scope of each instruction.
  views: Frozen<List<List<View>>>,  // For each instruction, the views that later steps have of it.
}
  claim are_nested(@instructions, 0) and are_listed(@instructions, @positions)
  claim every id, at in @positions {
    @instructions.get(at) is :ask(question) and question.id == id
  }
  claim are_scoped(@instructions, @positions, @scopes, 0, [])
  claim are_viewed(@instructions, @positions, @scopes, @views)
  claim every scope in @scopes { is_numbered(scope) }

// A `times` lays out all of its rounds as soon as it has its count, so one long number could fill
// the memory. `max_rounds` limits the top of its range, multiplied by those of the ones around it.
pub fn Form.new(steps: [Step], max_rounds: Size = 1_000_000) -> Form fails FormError {
  var builder = Builder { max_count: max_rounds }
  builder.add_steps(steps)
  Form {
    instructions: builder.instructions,
    positions: builder.positions,
    scopes: builder.scopes,
    views: Frozen.of(builder.views),
  }
}

internal fn Form.instruction(self, position: Size) -> read Instruction? {
  @instructions.get(position)
}

// Returns the position of a question's instruction.
internal fn Form.find(self, id: Str) -> Size? { @positions.get(id) }

internal fn Form.is_free_text(self, id: Str) -> Bool {
  @find(id) is some(position)
    and @instruction(position) is :ask(question)
    and question.kind == :text
}

// Returns the position of the first repeated section that a question drives.
internal fn Form.first_section_driven_by(self, id: Str) -> Size? {
  @instructions.find_where(instruction => {
    instruction is :block(block)
      and block.opening is (:for_each(driver, _) | :times(driver) | :while_yes(driver))
      and driver == id
  })
}

internal fn Form.scope(self, position: Size) -> [Series] { @scopes[position] }

internal fn Form.views_of(self, position: Size) -> [View] { @views[position] }

// Whether a place is in a removed round. A list's item may have the same name, and isn't one.
internal fn Form.is_removed(self, place: Place) -> Bool {
  for depth, round in place.rounds {
    if round.starts_with(removed_prefix) and not @has_items_at(place.question, depth) {
      return true
    }
  }

  false
}

// Whether one of the sections around a question has rounds that are named after items.
fn Form.has_items_at(self, id: Str, depth: Size) -> Bool {
  @find(id) is some(position)
    and @scope(position).get(depth) is some(series)
    and @instruction(series.driver) is :ask(driver)
    and driver.kind is (:list | :many_of(_))
}

type Builder {
  max_count: Int,  // This is what the `times` around the next step leave of `max_rounds`.
  instructions: List<Instruction> = [],
  positions: Map<Text, Size> = Map(),
  kinds: Map<Text, Kind> = Map(),  // The questions so far, which are all that a step may refer to.
  scope: Frozen<Scope> = Frozen.of([]),  // That of the next step.
  scopes: List<Frozen<Scope>> = [],
  views: List<List<View>> = [],
}

fn Builder.add_steps(edit self, steps: [Step]) {
  claim if succeeds { @continues(old self) }

  for step in steps {
    spec before = self
    match step {
      :ask(question) => @add_question(question)
      :when(condition, body) => @add_branch(condition, body)
      :either(condition, body, otherwise) => {
        @add_branch(condition, body)
        spec between = self
        @add_branch(:none_of([condition]), otherwise)
        proof continues_twice(before, between, self)
      }
      :for_each(id, body) => @add_for_each(id, body)
      :times(id, body) => @add_times(id, body)
      :while_yes(id, body) => @add_while_yes(id, body)
    }
  }
}

fn Builder.add_question(edit self, question: Question) {
  claim if succeeds { @continues(old self) }

  if @kinds.has(question.id) { fail FormError.repeated_id(question.id) }
  if not is_answerable(question.kind) { fail FormError.unanswerable(question.id) }
  if question.kind is (:one_of(options) | :many_of(options)) and not are_distinct(options) {
    fail FormError.repeated_option(question.id)
  }

  for done, id in question.depends_on {
    invariant @has_only_more_views(old self)
    invariant every earlier in question.depends_on[..done] { @sees(earlier, @scope) }

    _ = @refer_to(id, @scope)
  }

  @kinds[question.id] = question.kind
  @positions[question.id] = @instructions.size
  @push(:ask(Frozen.of(question)))
}

fn Builder.add_branch(edit self, condition: Condition, body: [Step]) {
  claim if succeeds { @continues(old self) }

  opening = Opening.when(@checked(condition))
  for id in ids_in(condition) { _ = @refer_to(id, @scope) }
  @add_block(opening, @scope, body)
}

fn Builder.add_for_each(edit self, id: Str, body: [Step]) {
  claim if succeeds { @continues(old self) }

  kind = @driver_kind(id, @scope)
  if kind is not (:list | :many_of(_)) { fail FormError.cannot_drive_section(id) }
  @add_block(:for_each(id, kind), @scope_inside(@position_of(id)), body)
}

fn Builder.add_times(edit self, id: Str, body: [Step]) {
  claim if succeeds { @continues(old self) }

  :number(low, high) = @driver_kind(id, @scope) else fail FormError.cannot_drive_section(id)
  if low < 0 { fail FormError.cannot_drive_section(id) }
  if high > @max_count { fail FormError.too_many_rounds(id) }

  outside = @max_count
  @max_count = outside / max(high, 1)
  @add_block(:times(id), @scope_inside(@position_of(id)), body)
  @max_count = outside
}

// The question has to be inside the section, or one yes would keep it going forever.
fn Builder.add_while_yes(edit self, id: Str, body: [Step]) {
  claim if succeeds { @continues(old self) }

  start = @instructions.size
  inner = @scope_inside(start)
  @add_block(:while_yes(id), inner, body)
  is_inside = @positions.get(id) is some(position) and position > start
  if not is_inside or @driver_kind(id, inner) != :yes_no { fail FormError.cannot_drive_section(id) }
}

fn Builder.add_block(edit self, opening: Opening, take inner: Frozen<Scope>, body: [Step]) {
  proved require if opening is :when(_) {
    inner == @scope
  } else {
    is_within(inner, @scope, driver_of(opening, @instructions.size, @positions))
      and inner.size == @scope.size + 1
      and (is_numbered(inner) or not is_numbered(@scope))
  }

  claim if succeeds { @continues(old self) }

  start = @instructions.size
  @push(:block(Block { opening, end: start }))
  outer = replace(edit @scope, inner)
  @add_steps(body)
  @scope = outer
  @instructions[start] = :block(Block { opening, end: @instructions.size })
}

fn Builder.push(edit self, take instruction: Instruction) {
  @instructions.push(instruction)
  @scopes.push(@scope)
  @views.push([])
}

// Returns the scope inside a section that starts at the next step.
fn Builder.scope_inside(self, driver: Size) -> Frozen<Scope> {
  claim if is_numbered(@scope) { is_numbered(result) }

  series = Series { driver, nesting: @scope.count(outer => outer.driver == driver) }
  Frozen.of(@scope.value + [series])
}

// A question can only drive a section if it has at most one answer there.
fn Builder.driver_kind(edit self, id: Str, scope: Frozen<Scope>) -> Kind {
  if @refer_to(id, scope).has(false) { fail FormError.cannot_drive_section(id) }
  @earlier_kind(id)
}

// Records how a step in this scope sees an earlier question.
fn Builder.refer_to(edit self, id: Str, scope: Frozen<Scope>) -> View {
  claim @has_only_more_views(old self)
  claim if succeeds { @sees(id, scope) }

  position = @position_of(id)
  view = @scopes[position].map(series => scope.has(series))
  @views[position].push_unique(view)
  view
}

// Returns the condition with its values written as answers are stored. A test that can never pass
// is refused, as it's most likely a misspelled option, which would hide a whole branch.
fn Builder.checked(self, condition: Condition) -> Condition {
  match condition {
    :equals(id, value) => {
      :equals(id, @earlier_kind(id).normalize(value) else fail FormError.impossible_test(id))
    }
    :includes(id, item) => {
      if not @earlier_kind(id).accepts(:items([item])) { fail FormError.impossible_test(id) }
      condition
    }
    :at_least(id, least) => {
      is_possible = @earlier_kind(id) is :number(_, high) and least <= high
      if not is_possible { fail FormError.impossible_test(id) }
      condition
    }
    :custom(ids, _) => {
      for id in ids { _ = @earlier_kind(id) }
      condition
    }
    :all_of(parts) => :all_of(parts.map(part => @checked(part)))
    :any_of(parts) => :any_of(parts.map(part => @checked(part)))
    :none_of(parts) => :none_of(parts.map(part => @checked(part)))
  }
}

fn Builder.position_of(self, id: Str) -> Size {
  @positions.get(id) else fail FormError.not_earlier(id)
}

fn Builder.earlier_kind(self, id: Str) -> read Kind {
  from self

  @kinds.get(id) else fail FormError.not_earlier(id)
}

fn ids_in(condition: Condition) -> List<Text> {
  match condition {
    :equals(id, _) | :includes(id, _) | :at_least(id, _) => [id]
    :custom(ids, _) => ids
    :all_of(parts) | :any_of(parts) | :none_of(parts) => parts.flat_map(ids_in)
  }
}

fn is_answerable(kind: Kind) -> Bool {
  match kind {
    :number(low, high) => low <= high
    :one_of(options) => not options.is_empty()
    :yes_no | :text | :many_of(_) | :list => true
  }
}

// The rest is only for claims.

// Whether this is the one question that has its id.
internal spec fn Form.asks(self, question: Frozen<Question>) -> Bool {
  @positions.get(question.id) is some(at)
    and @instructions.get(at) is :ask(asked)
    and asked == question
}

internal spec fn Form.section_end(self, start: Int) -> Int { section_end(@instructions, start) }

internal spec fn Form.scope_at(self, position: Int) -> [Series] {
  if @scopes.get(position) is some(scope) { scope } else { [] }
}

internal spec fn Form.views_at(self, position: Int) -> [View] {
  if @views.get(position) is some(views) { views } else { [] }
}

// The repeated sections that a question is in.
internal spec fn Form.scope_of(self, id: Text) -> [Series] { @scope_at(@positions.get(id) else 0) }

// Whether an earlier place is one that its question's id means at this place. It's in this place's
// own round of each series that they're both in.
internal spec fn Form.means(self, place: Place, earlier: Place) -> Bool {
  every depth, series in @scope_of(earlier.question) {
    if @scope_of(place.question).find(series) is some(own) {
      earlier.rounds.get(depth) == place.rounds.get(own)
    }
  }
}

// A value that fits this kind, if any does.
internal spec fn example(kind: Kind) -> Value {
  match kind {
    :yes_no => :yes_no(true)
    :number(low, _) => :number(low)
    :text => :text("")
    :one_of(options) => :text(options.first() else "")
    :many_of(_) | :list => :items([])
  }
}

// The `driver` of the series that a block is in, if it's a repeated section.
spec fn driver_of(opening: Opening, start: Size, positions: Map<Text, Size>) -> Size? {
  match opening {
    :for_each(id, _) | :times(id) => positions.get(id)
    :while_yes(_) => start
    :when(_) => none
  }
}

// The end of the repeated section that starts at a position, or 0 if none does.
spec fn section_end(instructions: [Instruction], start: Int) -> Int {
  if instructions.get(start) is :block(block) and block.opening is not :when(_) {
    block.end
  } else {
    0
  }
}

// The position after an instruction and its body.
spec fn end_of(instructions: [Instruction], at: Int) -> Int {
  if instructions.get(at) is :block(block) { block.end } else { at + 1 }
}

// Whether each block from this position on ends after all that's inside it.
spec fn are_nested(instructions: [Instruction], first: Int) -> Bool {
  every outer in first..instructions.size {
    outer < end_of(instructions, outer) <= instructions.size
      and every inner in outer..end_of(instructions, outer) {
        end_of(instructions, inner) <= end_of(instructions, outer)
      }
  }
}

// Whether each question can be found by its id, can be answered, and follows all that it depends
// on.
spec fn are_listed(instructions: [Instruction], positions: Map<Text, Size>) -> Bool {
  every at, instruction in instructions {
    if instruction is :ask(question) {
      positions.get(question.id) == at
        and is_answerable(question.kind)
        and every id in question.depends_on { positions.get(id) is some(earlier) and earlier < at }
    }
  }
}

// Whether a position is outside every section that starts from `first` on.
spec fn is_outside(instructions: [Instruction], first: Int, at: Int) -> Bool {
  every start in first..at { section_end(instructions, start) <= at }
}

// Whether a scope starts with another, and then has a section with this driver.
spec fn is_within(inner: [Series], outer: [Series], driver: Size?) -> Bool {
  outer.is_prefix_of(inner)
    and inner.get(outer.size) is some(series)
    and series.driver == driver
    and series.nesting == outer.count(other => other.driver == series.driver)
}

// Whether no series comes twice, and the next `nesting` for each driver is still free.
spec fn is_numbered(scope: [Series]) -> Bool {
  (every series in scope {
    series.nesting < scope.count(other => other.driver == series.driver)
  }) and every depth, series in scope { not scope[..depth].has(series) }
}

// Whether each scope from `first` on is `outer`, and then the sections around its instruction.
spec fn are_scoped(
  instructions: [Instruction],
  positions: Map<Text, Size>,
  scopes: [Frozen<Scope>],
  first: Int,
  outer: [Series],
) -> Bool {
  scopes.size == instructions.size and every at in first..instructions.size {
    outer.is_prefix_of(scopes[at])
      and (scopes[at].size == outer.size or not is_outside(instructions, first, at))
      and every start in first..at {
        if instructions[start] is :block(block) and at < section_end(instructions, start) {
          is_within(scopes[at], scopes[start], driver_of(block.opening, start, positions))
            and (scopes[at].size == scopes[start].size + 1
              or not is_outside(instructions, start + 1, at))
        }
      }
  }
}

internal spec fn is_view(view: [Bool], earlier: [Series], later: [Series]) -> Bool {
  view.size == earlier.size and every depth, series in earlier { view[depth] == later.has(series) }
}

// Whether each question's view of each one that it depends on is recorded.
spec fn are_viewed(
  instructions: [Instruction],
  positions: Map<Text, Size>,
  scopes: [Frozen<Scope>],
  views: [List<View>],
) -> Bool {
  scopes.size == instructions.size
    and views.size == instructions.size
    and every at, instruction in instructions {
      if instruction is :ask(question) {
        every id in question.depends_on {
          positions.get(id) is some(earlier)
            and earlier < at
            and any view in views[earlier] { is_view(view, scopes[earlier], scopes[at]) }
        }
      }
    }
}

spec fn Builder.is_sound(self) -> Bool {
  are_listed(@instructions, @positions)
    and are_viewed(@instructions, @positions, @scopes, @views)
    and is_numbered(@scope)
    and (every scope in @scopes { is_numbered(scope) })
    and (every id, at in @positions {
      @instructions.get(at) is :ask(question) and question.id == id
    })
    and (every id: Text { @kinds.has(id) == @positions.has(id) })
    and every _, at in @positions { at < @instructions.size }
}

// Whether the view that a step in this scope has of an earlier question is recorded.
spec fn Builder.sees(self, id: Text, scope: [Series]) -> Bool {
  @positions.get(id) is some(at)
    and at < @views.size
    and at < @scopes.size
    and any view in @views[at] { is_view(view, @scopes[at], scope) }
}

spec fn Builder.has_only_more_views(self, earlier: Builder) -> Bool {
  identical(self, Builder { ..earlier, views: @views })
    and @views.size == earlier.views.size
    and every at, views in earlier.views {
      every view in views { @views[at].has(view) }
    }
}

// Whether whole steps have been added, and nothing else.
spec fn Builder.continues(self, earlier: Builder) -> Bool {
  earlier.instructions.size <= @instructions.size
    and (every at, instruction in earlier.instructions {
      identical(@instructions[at], instruction)
    })
    and are_nested(@instructions, earlier.instructions.size)
    and (every id, at in earlier.positions { @positions.get(id) == at } or not earlier.is_sound())
    and @scope == earlier.scope
    and earlier.scopes.is_prefix_of(@scopes)
    and if earlier.is_sound() {
      @is_sound()
        and are_scoped(@instructions, @positions, @scopes, earlier.instructions.size, @scope)
    }
}

proof fn continues_twice(first: Builder, second: Builder, third: Builder) {
  require second.continues(first), third.continues(second)

  claim third.continues(first)

  spec (start, middle) = (first.instructions.size, second.instructions.size)
  prove every at in start..middle {
    section_end(third.instructions, at) == section_end(second.instructions, at) <= middle
  }
}
