fn paid_in(currency: Str) -> Context {
  [Fact { place: Place { question: "currency" }, value: :text(currency) }]
}

test "a new answer replaces only the one from the same context" {
  price = Place { question: "price" }
  var memory = Memory.new()
  memory.store(price, paid_in("EUR"), :number(5))
  memory.store(price, paid_in("USD"), :number(6))
  memory.store(price, paid_in("EUR"), :number(7))
  expect memory.at(price).map(answer => answer.value) == [:number(7), :number(6)]
}
