fn ask(id: Str, kind: Kind = :text, depends_on: List<Text> = []) -> Step {
  :ask(Question { id, text: "", kind, depends_on })
}

test "ids are unique" {
  expect Form([ask("a"), ask("b"), ask("a")]) fails :repeated_id("a")
}

test "a question depends only on earlier ones" {
  expect Form([ask("a"), ask("b", depends_on: ["a"])]) succeeds
  expect Form([ask("a", depends_on: ["b"]), ask("b")]) fails :not_earlier("b")
  expect Form([ask("a", depends_on: ["a"])]) fails :not_earlier("a")
}

test "every question can be answered" {
  expect Form([ask("a", each(Kind.number(2, 1), :one_of([])))]) fails :unanswerable("a")
  expect Form([ask("a", each(Kind.number(1, 1), :many_of([])))]) succeeds
}

test "a choice can't list an option twice" {
  kind = each(Kind.one_of(["x", "y", "x"]), :many_of(["x", "y", "x"]))
  expect Form([ask("a", kind)]) fails :repeated_option("a")
}

test "a condition tests only earlier questions" {
  condition = each(Condition.equals("b", :text("")), :custom(["b"], always_passes))
  whole = each(condition, :any_of([condition]), :all_of([condition]), :none_of([condition]))
  expect Form([:when(whole, [ask("b")])]) fails :not_earlier("b")
}

fn always_passes(_facts: [Fact]) -> Bool { true }

test "a test that could never pass is refused" {
  questions = [
    ask("plan", :one_of(["free"])),
    ask("days", :many_of(["Mon"])),
    ask("n", :number(0, 3)),
  ]
  condition = each(
    Condition.equals("plan", :text("fre")),
    :includes("days", "Sun"),
    :includes("plan", "free"),
    :at_least("n", 4),
    :at_least("plan", 0),
  )

  expect Form(questions + [Step.when(:none_of([condition]), [])]) fails :impossible_test(_)
  expect Form(questions + [Step.when(:at_least("n", 3), [])]) succeeds
}

test "a section is driven by a question of the right kind, with one answer" {
  questions = [
    ask("n", :number(0, 3)),
    ask("signed", :number(-1, 3)),
    ask("outside", :yes_no),
    :times("n", [ask("inner", :number(0, 3))]),
  ]

  section = each(
    Step.for_each("n", []),
    :times("outside", []),
    :times("signed", []),
    :times("inner", []),
    :while_yes("outside", [ask("a")]),
    :while_yes("missing", [ask("a")]),
    :while_yes("a", [ask("a")]),
    :while_yes("a", [:times("n", [ask("a", :yes_no)])]),
  )

  expect Form(questions + [section]) fails :cannot_drive_section(_)
}

// Otherwise two of the section's rounds could have one name, and so share their answers.
test "a question from a section that has ended can't drive another" {
  body: List<Step> = [ask("count", :number(0, 3)), ask("items", :list), ask("more", :yes_no)]
  ended = each(Step.times("n", body), :for_each("names", body), :while_yes("more", body))
  earlier: List<Step> = [ask("n", :number(0, 3)), ask("names", :list), ended]
  expect Form(earlier) succeeds
  expect Form(earlier + [Step.times("count", [])]) fails :cannot_drive_section("count")
  expect Form(earlier + [Step.for_each("items", [])]) fails :cannot_drive_section("items")
}

fn nested(drivers: [Str], take body: List<Step>) -> List<Step> {
  for driver in reverse drivers { body = [:for_each(driver, body)] }
  body
}

fn counted_after(around_count: [Str], around_section: [Str]) -> List<Step> {
  [ask("pets", :list), ask("years", :list)]
    + nested(around_count, [ask("count", :number(0, 3))])
    + nested(around_section, [:times("count", [])])
}

test "a question drives a later section just where every section around it is matched" {
  expect Form(counted_after(["pets"], ["years", "pets"])) succeeds
  expect Form(counted_after(["years", "pets"], ["pets", "years"])) succeeds
  expect Form(counted_after(["pets", "pets"], ["pets", "years", "pets"])) succeeds

  expect Form(counted_after(["pets"], ["years"])) fails :cannot_drive_section("count")
  expect Form(counted_after(["years", "pets"], ["pets"])) fails :cannot_drive_section("count")
  expect Form(counted_after(["pets", "pets"], ["pets"])) fails :cannot_drive_section("count")
}

test "a while_yes can't be driven from a section inside it, even one with the driver of one outside" {
  again = Step.while_yes("more", nested(["pets"], [ask("more", :yes_no)]))
  expect Form([ask("pets", :list)] + nested(["pets"], [again])) fails :cannot_drive_section("more")
}

test "a question just before a while_yes can't drive it, since one yes would never end it" {
  expect Form([ask("more", :yes_no), :while_yes("more", [ask("a")])]) fails :cannot_drive_section(
    "more"
  )
}
