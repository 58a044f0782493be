fn ask(id: Str, kind: Kind = :text, depends_on: List<Text> = []) -> Step {
  :ask(Question { id, text: "", kind, depends_on })
}

test "ids are unique" {
  expect Form([ask("a"), ask("b"), ask("a")]) fails :repeated_id("a")
}

test "a question depends only on earlier ones" {
  expect Form([ask("a"), ask("b", depends_on: ["a"])]) succeeds
  expect Form([ask("a", depends_on: ["b"]), ask("b")]) fails :not_earlier("b")
  expect Form([ask("a", depends_on: ["a"])]) fails :not_earlier("a")
}

test "every question can be answered" {
  expect Form([ask("a", each(Kind.number(2, 1), :one_of([])))]) fails :unanswerable("a")
  expect Form([ask("a", each(Kind.number(1, 1), :many_of([])))]) succeeds
}
