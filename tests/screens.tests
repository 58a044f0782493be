// README.md's check for a reply or an edit from a screen that's out of date.

import random { Rng }
import ../retrace { Edit, Form, Interview, Place, Step, Value, ask, at }
import ./helpers { numbers, outline, reply, resumed, say, submitted, texts, values_at }
import ./random_forms { random_texts, random_value }
import ./samples { pay_steps }

// What a caller sends along with a question.
data Screen { place: Place, stamp: Text }

fn show(interview: Interview, place: Place) -> Screen {
  Screen { place, stamp: interview.stamp(place) }
}

fn Screen.is_current(self, interview: Interview) -> Bool { interview.stamp(@place) == @stamp }

test "a screen is out of date while someone else has its round" {
  steps: List<Step> = [
    ask("people", "", :number(0, 9)),
    :times("people", [ask("name", "", :text), ask("allergy", "", :text)]),
  ]

  var interview = Interview(Form(steps))
  reply(edit interview, numbers([3]) + texts(["Ann", "none", "Bob", "pollen", "Cy", "peanuts"]))
  screen = show(interview, at("allergy", ["2"]))
  interview = resumed(Form(steps), interview)
  expect screen.is_current(interview)

  interview.apply(:remove(at("people"), 1))
  expect not screen.is_current(interview)
  expect submitted(interview)
    == "people=2 name[1]=Bob allergy[1]=pollen name[2]=Cy allergy[2]=peanuts"
  interview.apply(:put_back(at("people")))
  expect screen.is_current(interview)
}

fn job() -> Interview {
  var interview = Interview(Form(pay_steps()))
  reply(edit interview, texts(["Acme Ldt"]) + numbers([100, 5]))
  interview
}

test "a screen is out of date while its question has another answer" {
  var interview = job()
  screen = show(interview, at("employer"))
  say(edit interview, [("employer", "Globex")])
  expect not screen.is_current(interview)
  say(edit interview, [("employer", "Acme Ldt")])
  expect screen.is_current(interview)
}

test "a screen is out of date once its question has another context" {
  var interview = job()
  screen = show(interview, at("pay"))
  context = copy interview.stop(at("pay"))?.context
  say(edit interview, [("employer", "Globex")])
  expect interview.stop(at("pay"))?.context != context
  expect not screen.is_current(interview)
}

test "a screen is out of date once its offer has changed, though its context hasn't" {
  var interview = job()
  say(edit interview, [("employer", "Globex")])
  screen = show(interview, at("pay"))
  context = copy interview.stop(at("pay"))?.context
  expect outline(interview) == "employer=Globex pay~100 bonus…"

  // Another tab changes the pay at the first employer, and comes back.
  say(edit interview, [("employer", "Acme Ldt")])
  interview.answer(at("pay"), :number(900))
  say(edit interview, [("employer", "Globex")])
  expect interview.stop(at("pay"))?.context == context
  expect not screen.is_current(interview)

  // When the screen is shown again, they turn down the new offer.
  expect outline(interview) == "employer=Globex pay~900 bonus…"
  interview.answer(at("pay"), :number(100))
  expect outline(interview) == "employer=Globex pay=100 bonus~5"
}

test "a screen is out of date if a revised form changes its question's context" {
  interview = job()
  revised = resumed(Form(pay_steps(bonus_depends_on: [])), interview)
  expect not show(interview, at("bonus")).is_current(revised)
  expect show(interview, at("pay")).is_current(revised)
}

test "a screen is out of date if a revised form changes the answer that it offers" {
  var interview = job()
  say(edit interview, [("employer", "Globex")])
  reply(edit interview, numbers([200]))
  say(edit interview, [("employer", "Initech")])
  var steps = pay_steps()
  steps[1] = ask("pay", "", :number(0, 199), depends_on: ["employer"])
  expect not show(interview, at("pay")).is_current(resumed(Form(steps), interview))
}

test "a screen for a section has no question, and goes by the saved progress" {
  var interview =
    Interview(Form([:while_yes("more", [ask("name", "", :text), ask("more", "", :yes_no)])]))

  reply(edit interview, [:text("Ann"), :yes_no(true), :text("Bob"), :yes_no(false)])
  screen = show(interview, at("more"))
  interview.apply(:remove(at("more"), 1))
  expect not screen.is_current(interview)
  interview.apply(:put_back(at("more")))
  expect screen.is_current(interview)
}

test "a stamp is short, spells out no answer, and is only good for its own place" {
  var interview = job()
  say(edit interview, [("employer", "Globex".repeat(1000))])
  stamp = interview.stamp(at("pay"))
  expect stamp.size == 64 and stamp.bytes.all(byte => byte.to_digit(16) is not none)
  expect interview.stamp(at("bonus")) != interview.stamp(at("tips"))
}

test "a screen that an earlier release sent is still current" {
  var interview = Interview(Form([
    ask("employer", "", :text),
    ask("pay", "", :number(0, 9_999), depends_on: ["employer"]),
  ]))

  reply(edit interview, [:text("Acme"), :number(100)])
  expect interview.stamp(at("pay"))
    == "d41a9569c106c9d47d15dd4924103dbb17a8bf33eb0a91cc074e6a4e44dbe316"
  say(edit interview, [("employer", "Globex")])
  expect interview.stamp(at("pay"))
    == "213378b72c34df2c28a499f5f853e200aaaa576672f6e84cf297439f17c7b7b0"
}

// What a screen sends back.
type Message = answer(Place, Value) | confirm(Place) | apply(Edit)

// Returns none if the message is refused.
fn Message.sent_to(self, interview: Interview) -> Interview? {
  var after = copy interview
  match self {
    :answer(place, value) => after.answer(place, value) catch _ { return none }
    :confirm(place) => after.confirm(place) catch _ { return none }
    :apply(change) => after.apply(change) catch _ { return none }
  }

  after
}

// Returns a question's place, and a message of each kind that its screen might send.
fn random_screen(edit rng: Rng, interview: Interview) -> (Place, List<Message>) {
  stop = copy if interview.next() is some(next) and rng.below(2) == 0 {
    next
  } else {
    interview.stops()[rng.below(interview.stops().size)]
  }

  var section = copy stop.place
  if stop.question.kind == :yes_no { _ = section.rounds.pop() }
  messages: List<Message> = [
    :answer(stop.place, random_value(edit rng, stop.question.kind)),
    :confirm(stop.place),
    :apply(:correct(stop.place, "z")),
    :apply(:remove(section, 1 + rng.below(2))),
    :apply(:put_back(section)),
    :apply(:rename(section, "x", "z")),
  ]

  (stop.place, messages)
}

fn use_another_tab(edit rng: Rng, edit interview: Interview) {
  (_, messages) = random_screen(edit rng, interview)
  outcomes = messages.filter_map(message => message.sent_to(interview))
  if rng.choice(outcomes) is some(outcome) { interview = outcome }
}

// A revision may sort a list's items, by making it a `many_of`.
fn sorted_values_at(interview: Interview, place: Place) -> List<Value> {
  values_at(interview, place)
    .map(value => if value is :items(items) { :items(items.sorted()) } else { value })
}

test "whatever passes the check does just what it would have done when it was shown" (seed: u32) {
  set_time_limit(120s)
  steps = random_texts(seed)
  var rng = random.new(Int(seed) + 1), interview = Interview(Form(steps))
  for _ in 0..40 {
    (place, messages) = random_screen(edit rng, interview)
    shown = interview
    screen = show(shown, place)
    expect screen.is_current(resumed(Form(steps), shown))

    use_another_tab(edit rng, edit interview)
    if screen.is_current(interview) {
      for message in messages { expect message.sent_to(interview) == message.sent_to(shown) }
    }
  }
}

test "under a revised form, a reply that passes the check lands on the answer that was shown" (
  seed: u32,
) {
  set_time_limit(120s)
  var rng = random.new(Int(seed) + 1), interview = Interview(Form(random_texts(seed)))
  revised_form = Form(random_texts(seed, version: 1))
  for _ in 0..80 {
    use_another_tab(edit rng, edit interview)
    (place, messages) = random_screen(edit rng, interview)
    revised = Interview.resume(revised_form, interview.memory)
    if not show(interview, place).is_current(revised) { continue }
    for message in messages {
      if message is :apply(change) and change is not :correct(_, _) { continue }
      late = message.sent_to(revised) else continue
      prompt = message.sent_to(interview) else continue
      expect sorted_values_at(late, place) == sorted_values_at(prompt, place)
    }
  }
}
