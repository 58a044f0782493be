// README.md's check for a reply or an edit from a screen that's out of date.

import json
import ../retrace { Context, Form, Interview, Place, Step, ask, at }
import ./helpers { numbers, reply, say, submitted, texts }

// What a caller sends along with a question.
data Screen { place: Place, context: Context? }

fn show(interview: Interview, place: Place) -> Screen {
  Screen { place, context: interview.stop(place)?.context }
}

fn Screen.is_current(self, interview: Interview) -> Bool { show(interview, @place) == self }

fn resumed(steps: [Step], interview: Interview) -> Interview {
  Interview.resume(Form(steps), json.decode(json.encode(interview.memory)))
}

test "a screen is out of date while someone else has its round" {
  steps: List<Step> = [
    ask("people", "", :number(0, 9)),
    :times("people", [ask("name", "", :text), ask("allergy", "", :text)]),
  ]

  var interview = Interview(Form(steps))
  reply(edit interview, numbers([3]) + texts(["Ann", "none", "Bob", "pollen", "Cy", "peanuts"]))
  screen = show(interview, at("allergy", ["2"]))
  interview = resumed(steps, interview)
  expect screen.is_current(interview)

  interview.apply(:remove(at("people"), 1))
  if screen.is_current(interview) {
    match each(0..3) {
      0 => interview.answer(screen.place, :text("dust"))
      1 => interview.apply(:correct(screen.place, "dust"))
      else => interview.apply(:remove(at("people"), 2))
    }
  }

  expect submitted(interview)
    == "people=2 name[1]=Bob allergy[1]=pollen name[2]=Cy allergy[2]=peanuts"
  interview.apply(:put_back(at("people")))
  expect screen.is_current(interview)
}

fn pay_steps(bonus_depends_on: List<Text> = ["pay"]) -> List<Step> {
  [
    ask("employer", "", :text),
    ask("pay", "", :number(0, 999), depends_on: ["employer"]),
    ask("bonus", "", :number(0, 999), bonus_depends_on),
  ]
}

fn job() -> Interview {
  var interview = Interview(Form(pay_steps()))
  reply(edit interview, texts(["Acme Ldt"]) + numbers([100, 5]))
  interview
}

test "a screen is out of date while its question has another answer" {
  var interview = job()
  screen = show(interview, at("employer"))
  say(edit interview, [("employer", "Globex")])
  expect not screen.is_current(interview)
  say(edit interview, [("employer", "Acme Ldt")])
  expect screen.is_current(interview)
}

test "a screen is out of date if a revised form changes its question's context" {
  interview = job()
  revised = resumed(pay_steps(bonus_depends_on: []), interview)
  expect not show(interview, at("bonus")).is_current(revised)
  expect show(interview, at("pay")).is_current(revised)
}
