// Makes the same random changes to an interview and to the model, and checks that they agree.

import random { Rng }
import ../../retrace { Answer, Edit, Form, Interview, Place, Step, Stop }
import ../helpers { expect_refused, expect_same, likely_stop }
import ../random_forms { random_value }
import ./corrections { corrected, first_clash, respelling_of }
import ./earlier_release
import ./edits { edited }
import ./route { Entry, Model, bare, expected_preview, fact_of, replayed, tidied }

fn entry_of(place: Place, answer: Answer) -> Entry {
  Entry { place, context: Set.of(answer.context), value: answer.value }
}

fn offer_at(stop: Stop) -> Entry? {
  if stop.status is :needs_confirming(offer) { entry_of(stop.place, offer) } else { none }
}

pub fn expect_agreement(interview: Interview, model: Model) {
  expect interview.stops().map(stop => stop.place) == model.visits.map(visit => visit.place)
  expect interview.is_route_known() == model.is_route_known
  expect interview.next()?.place == model.next()
  for index, stop in interview.stops() {
    visit = model.visits[index]
    expect stop.context
      == visit.context.map(context => context.keys().sorted_by(fact => fact.place))
    expect interview.stop(stop.place) == stop
    expect stop.status.value() == visit.value and interview.value(stop.place) == visit.value
    expect (stop.status == :waiting) == (visit.context is none)
    expect offer_at(stop) == model.offer(visit)
  }

  fates = model.fates()
  expect interview.fates().entry_list() == fates.entry_list()
  for place, _ in fates {
    expect interview.stored(place).map(answer => entry_of(place, answer))
      == model.stored(place).map(bare)
  }

  if model.next() is none {
    expect model.is_route_known and interview.submit() == model.visits.map(fact_of)
  } else {
    expect interview.submit() fails _
  }
}

// Answers, changes or confirms something, in both the interview and the model.
pub fn take_turn(edit rng: Rng, steps: [Step], edit interview: Interview, edit model: Model) {
  stop = likely_stop(edit rng, interview)
  var value = random_value(edit rng, stop.question.kind)
  is_confirming = stop.status is :needs_confirming(_) and rng.below(2) == 0
  if is_confirming and stop.status is :needs_confirming(offer) { value = offer.value }
  preview = interview.preview(stop.place, value)
  if is_confirming { interview.confirm(stop.place) } else { interview.answer(stop.place, value) }

  value = tidied(stop.question.kind, value)
  context = model.visit_at(stop.place)?.context else panic("the question can be asked")
  after = replayed(steps, model.log + [Entry { place: stop.place, context, value }], model.removals)
  expect preview == expected_preview(model, model.fates(), after, [stop.place])
  expect_agreement(interview, after)
  model = after
}

// Most of these name a section that's on the route, or one that has a removed round.
fn random_edit(edit rng: Rng, model: Model) -> Edit? {
  if rng.below(3) == 0 and rng.choice(model.removals) is some(removal) {
    return :put_back(removal.section)
  }

  found = copy try rng.choice(model.loops)
  places = model.fates().keys().filter(place => place.question == found.id)
  var section = copy rng.choice(places) else Place { question: found.id }
  if found.style == :while_yes { _ = section.rounds.pop() }
  if rng.below(12) == 0 { return :put_back(section) }
  if (found.style == :for_each) == (rng.below(12) == 0) {
    return :remove(section, 1 + rng.below(3))
  }

  names: List<Text> = ["x", "y", "z", "1"]
  :rename(section, names[rng.below(3)], names[rng.below(4)])
}

// Tries an edit in both the interview and the model, and that it can be undone at once.
pub fn try_edit(edit rng: Rng, steps: [Step], edit interview: Interview, edit model: Model) {
  change = random_edit(edit rng, model) else return
  before = interview
  (after, preview) = edited(model, steps, change) else {
    expect interview.preview_edit(change) fails _
    expect interview.apply(change) fails _
    return expect_same(interview, before)
  }

  expect interview.preview_edit(change) == preview
  interview.apply(change)
  expect_agreement(interview, after)
  model = after

  var undone = copy interview
  match change {
    :remove(section, _) => undone.apply(:put_back(section))
    :rename(list, item, new_name) => undone.apply(:rename(list, new_name, item))
    :put_back(_) | :correct(_, _) => return
  }

  expect_same(undone, before)
}

// Tries a correction in both the interview and the model. Most are to a text that's also answered.
pub fn try_correction(edit rng: Rng, steps: [Step], edit interview: Interview, edit model: Model) {
  places = model.fates().keys()
  place = places[rng.below(places.size)]
  text = ["x", "y", "x", "y", "z"][rng.below(5)]
  change = Edit.correct(place, text)
  mend = respelling_of(model, place, text) else {
    before = interview
    expect interview.preview_edit(change) fails _
    expect interview.apply(change) fails _
    return expect_same(interview, before)
  }

  if first_clash(model, mend) is some(clash) {
    expect_refused(interview, change, :answers_clash(clash))

    // Carrying on from an earlier release's save puts superseded answers to the test.
    if rng.below(2) == 0 { return }
    model = earlier_release.corrected(model, steps, mend)
    interview = Interview.resume(Form(steps), earlier_release.saved(model, interview.memory))
  } else {
    (after, preview) = corrected(model, steps, mend)
    expect interview.preview_edit(change) == preview
    interview.apply(change)
    model = after
  }

  expect interview.value(place) == :text(text)
  expect_agreement(interview, model)
}
