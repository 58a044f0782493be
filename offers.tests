import ./values { Fact }

const price = Place { question: "price" }

fn context_of(currency: Str, period: Str) -> Context {
  [
    Fact { place: Place { question: "currency" }, value: :text(currency) },
    Fact { place: Place { question: "period" }, value: :text(period) },
  ]
}

fn offer(memory: Memory, context: Context) -> Value? {
  :needs_confirming(answer) = status_at(memory, price, :number(0, 99), context) else return none
  answer.value
}

test "an answer stands only in the context that it was given in" {
  euros = context_of("EUR", "day")
  var memory = Memory.new()
  expect status_at(memory, price, :number(0, 99), euros) == :unanswered

  memory.store(price, euros, :number(5))
  expect status_at(memory, price, :number(0, 99), euros) == :stands(:number(5))
  expect status_at(memory, price, :number(0, 99), none) == :waiting
  expect status_at(memory, price, :number(0, 99), context_of("USD", "day"))
    == :needs_confirming(Answer { value: :number(5), context: euros })
}

test "the offer comes from the nearest context, or the later of two that are as near" {
  var memory = Memory.new()
  memory.store(price, context_of("EUR", "day"), :number(1))
  memory.store(price, context_of("USD", "week"), :number(2))
  expect offer(memory, context_of("GBP", "day")) == :number(1)
  expect offer(memory, context_of("GBP", "week")) == :number(2)
  expect offer(memory, context_of("EUR", "week")) == :number(2)
  expect offer(memory, context_of("GBP", "year")) == :number(2)
}

test "a context with two answers in common is nearer than a later one with one" {
  annual = Fact { place: Place { question: "term" }, value: :text("annual") }
  var memory = Memory.new()
  memory.store(price, context_of("EUR", "day"), :number(1))
  memory.store(price, context_of("EUR", "week"), :number(2))
  expect offer(memory, context_of("EUR", "day") + [annual]) == :number(1)
}

test "changing an answer doesn't make its context the later one" {
  var memory = Memory.new()
  memory.store(price, context_of("EUR", "day"), :number(1))
  memory.store(price, context_of("USD", "day"), :number(2))
  memory.store(price, context_of("EUR", "day"), :number(3))
  expect offer(memory, context_of("GBP", "day")) == :number(2)
}

test "an answer that no longer fits neither stands nor is offered" {
  var memory = Memory.new()
  memory.store(price, context_of("EUR", "day"), :number(100))
  expect status_at(memory, price, :number(0, 99), context_of("EUR", "day")) == :unanswered

  memory.store(price, context_of("USD", "week"), :number(2))
  expect offer(memory, context_of("EUR", "day")) == :number(2)
}
