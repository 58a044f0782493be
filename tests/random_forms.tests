// Makes valid forms that use every kind of step. Each question has few possible answers, so that
// contexts often return.

import random { Rng }
import ../retrace { Condition, Fact, Kind, Step, Value, ask }

// `drivers` are those of the sections around the question.
data Asked { id: Text, kind: Kind, drivers: List<Text> = [] }

// `reviser` has its own numbers, so that most of a revised form is the same as the original.
type Maker {
  rng: Rng,
  reviser: Rng? = none,
  kinds: List<Kind> = [:yes_no, :number(0, 2), :one_of(["x", "y"]), :many_of(["y", "x"]), :list],
  asked: List<Asked> = [],
  drivers: List<Text> = [],     // Those of the sections around the next step.
  favorites: List<Asked> = [],  // These drive half of the blocks.
}

// Each version after 0 is a revision of that one. It changes some questions' kinds, dependencies
// and ids, and may have other steps from some point on, which use the same ids.
pub fn random_steps(seed: Int, version: Int = 0) -> List<Step> {
  reviser = if version > 0 { random.new(seed + version) } else { none }
  var maker = Maker { rng: random.new(seed), reviser }
  maker.steps(5, 3)
}

// Makes a form that keeps going through the same people and cars, in any nesting.
pub fn random_household(seed: Int, most_cars: Int = 2) -> List<Step> {
  var maker = Maker { rng: random.new(seed) }
  first: List<Step> = [maker.question(:list), maker.question(:number(1, most_cars))]
  maker.favorites = maker.asked
  first + [maker.block(2), maker.block(2), maker.block(2)]
}

// Makes a form whose questions are mostly free texts, in and around sections that share rounds.
pub fn random_texts(seed: Int, version: Int = 0) -> List<Step> {
  reviser = if version > 0 { random.new(seed + version) } else { none }
  var maker = Maker { rng: random.new(seed), reviser, kinds: [:text, :text, :text, :yes_no] }
  first: List<Step> = [maker.question(:text), maker.question(:list), maker.question(:number(1, 2))]
  maker.favorites = maker.asked
  first + maker.steps(4, 2)
}

pub fn random_value(edit rng: Rng, kind: Kind) -> Value {
  match kind {
    :yes_no => :yes_no(rng.below(2) == 0)
    :number(low, high) => :number(low + rng.below(high - low + 1))
    :text => random_value(edit rng, :one_of(["x", "y"]))
    :one_of(options) => :text(options[rng.below(options.size)])
    :list => random_value(edit rng, :many_of(["x", "y"]))
    :many_of(options) => {
      var items = copy options
      rng.shuffle(edit items)
      items.truncate(rng.below(options.size + 1))
      :items(items)
    }
  }
}

fn Maker.revises(edit self, one_in: Int) -> Bool {
  edit reviser = @reviser else return false
  reviser.below(one_in) == 0
}

// The new kind can drive the same sections and conditions, but takes other values.
fn revised(kind: Kind) -> Kind {
  match kind {
    :number(_, high) => :number(1, high)
    :one_of(_) | :text => :one_of(["x", "z"])
    :many_of(_) => :many_of(["x"])
    :list => :many_of(["x", "y"])
    :yes_no => kind
  }
}

fn Maker.steps(edit self, count: Int, depth: Int) -> List<Step> {
  var steps = List<Step>()
  for _ in 0..count {
    if @revises(one_in: 20) { _ = @rng.next() }
    if depth > 0 and not @asked.is_empty() and @rng.below(2) == 0 {
      steps.push(@block(depth - 1))
    } else {
      steps.push(@question(@kinds[@rng.below(@kinds.size)]))
    }

    if not @asked.is_empty() and @rng.below(8) == 0 { steps.push(@empty_block()) }
  }

  steps
}

fn Maker.question(edit self, original: Kind) -> Step {
  var depends_on = List<Text>()
  for _ in 0..min(@rng.below(3), @asked.size) { depends_on.push(@earlier().id) }
  if @revises(one_in: 8) { _ = depends_on.pop() }
  if @revises(one_in: 8) and @asked.last() is some(last) { depends_on.push(last.id) }
  kind = if @revises(one_in: 3) { revised(original) } else { original }
  id = if @revises(one_in: 12) { "new{@asked.size}" } else { "q{@asked.size}" }
  @asked.push(Asked { id, kind, drivers: @drivers })
  ask(id, "", kind, depends_on)
}

fn Maker.earlier(edit self) -> Asked { @asked[@rng.below(@asked.size)] }

fn Maker.block(edit self, depth: Int) -> Step {
  is_favorite = not @favorites.is_empty() and @rng.below(2) == 0
  driver = copy if is_favorite { @favorites[@rng.below(@favorites.size)] } else { @earlier() }
  if driver.kind is (:list | :many_of(_) | :number(_, _)) and @has_one_answer(driver) {
    @drivers.push(driver.id)
    body = @steps(2, depth)
    _ = @drivers.pop()
    return if driver.kind is :number(_, _) {
      :times(driver.id, body)
    } else {
      :for_each(driver.id, body)
    }
  }

  condition = @condition(2)
  match @rng.below(3) {
    0 => :when(condition, @steps(2, depth))
    1 => :either(condition, @steps(2, depth), @steps(1, depth))
    else => {
      // The question that drives it has no id yet, so this stands in for one.
      @drivers.push("while {@asked.size} {depth}")
      earlier_count = min(@rng.below(4), 2)
      var body = @steps(earlier_count, depth)
      more = @question(:yes_no)
      id = copy @asked[@asked.size - 1].id
      body.push(if @rng.below(3) == 0 { :when(condition, [more]) } else { more })

      // If the yes/no doesn't come last, the rest of its round often needs a yes.
      rest = @steps(2 - earlier_count, depth)
      is_behind_yes = not rest.is_empty() and @rng.below(3) > 0
      body.append(if is_behind_yes { [:when(:equals(id, :yes_no(true)), rest)] } else { rest })
      _ = @drivers.pop()
      :while_yes(id, body)
    }
  }
}

// A block with no steps hides no question, but the route isn't known until it's decided.
fn Maker.empty_block(edit self) -> Step {
  driver = copy @earlier()
  match driver.kind {
    :number(_, _) if @has_one_answer(driver) => :times(driver.id, [])
    :list | :many_of(_) if @has_one_answer(driver) => :for_each(driver.id, [])
    else => if @rng.below(2) == 0 {
      :when(@condition(1), [])
    } else {
      :either(@condition(1), [], [])
    }
  }
}

// Whether each section around a question has one of its own around the next step to match it.
fn Maker.has_one_answer(self, asked: Asked) -> Bool {
  var left = copy @drivers
  for driver in asked.drivers { _ = left.remove(left.find(driver) else return false) }
  true
}

fn Maker.condition(edit self, depth: Int) -> Condition {
  if depth > 0 and @rng.below(3) == 0 {
    parts: List<Condition> = [@condition(depth - 1), @condition(depth - 1)]
    return match @rng.below(3) {
      0 => :all_of(parts)
      1 => :any_of(parts)
      else => :none_of(parts)
    }
  }

  asked = copy @earlier()
  if @rng.below(6) == 0 { return :custom([asked.id], has_odd_size) }
  if @rng.below(6) == 0 { return :custom([asked.id, @earlier().id], is_rising) }
  match asked.kind {
    :number(_, _) => :at_least(asked.id, 1)
    :list | :many_of(_) => :includes(asked.id, "x")
    else => :equals(asked.id, random_value(edit @rng, asked.kind))
  }
}

fn has_odd_size(facts: [Fact]) -> Bool { facts.size % 2 == 1 }

// This depends on the answers' values and order.
fn is_rising(facts: [Fact]) -> Bool { facts.map(fact => "{fact.value}").is_sorted() }
