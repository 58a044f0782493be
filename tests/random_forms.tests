// Makes valid forms that use every kind of step. Each question has few possible answers, so that
// contexts often return.

import random { Rng }
import ../retrace { Condition, Fact, Kind, Step, Value, ask }

data Asked { id: Text, kind: Kind, is_repeated: Bool = false }

type Maker { rng: Rng, asked: List<Asked> = [] }

pub fn random_steps(seed: Int) -> List<Step> {
  var maker = Maker { rng: random.new(seed) }
  maker.steps(5, 3)
}

pub fn random_value(edit rng: Rng, kind: Kind) -> Value {
  match kind {
    :yes_no => :yes_no(rng.below(2) == 0)
    :number(low, high) => :number(low + rng.below(high - low + 1))
    :text | :one_of(_) => :text(if rng.below(2) == 0 { "x" } else { "y" })
    :many_of(_) | :list => {
      var items: List<Text> = ["x", "y"]
      rng.shuffle(edit items)
      items.truncate(rng.below(3))
      :items(items)
    }
  }
}

fn Maker.steps(edit self, count: Int, depth: Int) -> List<Step> {
  var steps = List<Step>()
  for _ in 0..count {
    if depth > 0 and not @asked.is_empty() and @rng.below(2) == 0 {
      steps.push(@block(depth - 1))
    } else {
      kinds: List<Kind> = [:yes_no, :number(0, 2), :one_of(["x", "y"]), :many_of(["y", "x"]), :list]
      steps.push(@question(kinds[@rng.below(kinds.size)]))
    }
  }

  steps
}

fn Maker.question(edit self, kind: Kind) -> Step {
  var depends_on = List<Text>()
  for _ in 0..min(@rng.below(3), @asked.size) { depends_on.push(@earlier().id) }
  id = "q{@asked.size}"
  @asked.push(Asked { id, kind })
  ask(id, "", kind, depends_on)
}

fn Maker.earlier(edit self) -> Asked { @asked[@rng.below(@asked.size)] }

fn Maker.block(edit self, depth: Int) -> Step {
  driver = copy @earlier()
  condition = @condition(2)
  first = @asked.size
  body = @steps(2, depth)
  step: Step = match driver.kind {
    :list | :many_of(_) if not driver.is_repeated => :for_each(driver.id, body)
    :number(_, _) if not driver.is_repeated => :times(driver.id, body)
    else => match @rng.below(3) {
      0 => return :when(condition, body)
      1 => return :either(condition, body, @steps(1, depth))
      else => {
        id = "q{@asked.size}"
        more = @question(:yes_no)
        last = if @rng.below(3) == 0 { Step.when(condition, [more]) } else { more }
        :while_yes(id, body + [last])
      }
    }
  }

  for edit asked in @asked[first..] { asked.is_repeated = true }
  step
}

fn Maker.condition(edit self, depth: Int) -> Condition {
  if depth > 0 and @rng.below(3) == 0 {
    parts: List<Condition> = [@condition(depth - 1), @condition(depth - 1)]
    return match @rng.below(3) {
      0 => :all_of(parts)
      1 => :any_of(parts)
      else => :none_of(parts)
    }
  }

  asked = copy @earlier()
  if @rng.below(6) == 0 { return :custom([asked.id], has_odd_size) }
  if @rng.below(6) == 0 { return :custom([asked.id, @earlier().id], is_rising) }
  match asked.kind {
    :number(_, _) => :at_least(asked.id, 1)
    :list | :many_of(_) => :includes(asked.id, "x")
    else => :equals(asked.id, random_value(edit @rng, asked.kind))
  }
}

fn has_odd_size(facts: [Fact]) -> Bool { facts.size % 2 == 1 }

// This depends on the answers' values and order.
fn is_rising(facts: [Fact]) -> Bool { facts.map(fact => "{fact.value}").is_sorted() }
