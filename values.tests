test Kind.normalize {
  :yes_no, :yes_no(false)                  => :yes_no(false)
  :yes_no, :text("no")                     => none
  :number(1, 3), :number(0)                => none
  :number(1, 3), :number(1)                => :number(1)
  :number(1, 3), :number(3)                => :number(3)
  :number(1, 3), :number(4)                => none
  :text, :text("")                         => :text("")
  :text, :number(1)                        => none
  :one_of(["a", "b"]), :text("b")          => :text("b")
  :one_of(["a", "b"]), :text("c")          => none
  :many_of(["b", "a"]), :items([])         => :items([])
  :many_of(["b", "a"]), :items(["b", "a"]) => :items(["a", "b"])
  :many_of(["b", "a"]), :items(["a", "a"]) => none
  :many_of(["b", "a"]), :items(["a", "c"]) => none
  :list, :items(["b", "a"])                => :items(["b", "a"])
  :list, :items(["b", "a", "b"])           => none
}

test "a fact is shown with its rounds" {
  fact = Fact { place: Place { question: "toys", rounds: ["Rex", "2"] }, value: :items(["a", "b"]) }
  expect "{fact}" == "toys[Rex][2] = a, b"
  expect "{Value.yes_no(true)} {Value.yes_no(false)} {Value.number(-4)}" == "yes no -4"
}
