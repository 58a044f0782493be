import ./form { Step }
import ./values { Fact }

fn ask(id: Str, depends_on: List<Text> = []) -> Step {
  :ask(Question { id, text: "", kind: :text, depends_on })
}

fn fact(id: Str, text: Str) -> Fact { Fact { place: Place { question: id }, value: :text(text) } }

test "a context has all that a question depends on, directly or not, and waits for it" {
  form = Form([ask("state"), ask("city", ["state"]), ask("street", ["city"]), ask("name")])
  var memory = Memory.new()
  expect retrace(form, memory).stops.map(stop => stop.status)
    == [:unanswered, :waiting, :waiting, :unanswered]

  memory.store(Place { question: "state" }, [], :text("Ohio"))
  memory.store(Place { question: "city" }, [fact("state", "Ohio")], :text("Lima"))
  route = retrace(form, memory)
  expect route.stop(Place { question: "street" })?.context
    == [fact("city", "Lima"), fact("state", "Ohio")]
  expect route.stop(Place { question: "name" })?.context == []
}
