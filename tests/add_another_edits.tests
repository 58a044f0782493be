// Removing a round of an "add another" section, and putting it back. When putting back is refused
// is tested in putting_back.tests.

import ../retrace { Fact, Form, Interview, Place, Preview, ask, at }
import ./helpers { expect_refused, expect_same, outline, reply, resumed, say, submitted, texts }
import ./samples { household, household_form, person, sunday_guests }

const more = at("more")

const ann = "name[1]=Ann born[1]=1970 more[1]=yes"
const ann_and_bob = "{ann} name[2]=Bob born[2]=1980 more[2]=yes"
const without_bob = "{ann} name[2]=Cy born[2]=1990 more[2]=yes name[3]=Di born[3]=2000 more[3]=no"

fn round_of(name: Str) -> List<Place> { ["name", "born", "more"].map(id => at(id, [name])) }

test "later people move up when one is removed, and down when they're put back" {
  var interview = household()
  expect interview.preview_edit(:remove(more, 2)) == Preview {
    taken_away: round_of("2"),
    to_confirm: [at("rent")],
    next: at("rent"),
    is_route_known: true,
  }

  interview.apply(:remove(more, 2))
  expect outline(interview) == "{without_bob} rent~900 phone=555"
  expect interview.stop(at("born", ["2"]))?.context
    == [Fact { place: at("name", ["2"]), value: :text("Cy") }]

  interview.confirm(at("rent"))
  expect interview.submit().size == 11

  interview = resumed(household_form(), interview)
  expect interview.preview_edit(:put_back(more))
    == Preview { restored: round_of("2") + [at("rent")], next: none, is_route_known: true }

  interview.apply(:put_back(more))
  expect interview.submit() == household().submit() and interview.submit().size == 14
}

test "an offer's context shows that someone has been removed" {
  var interview = household()
  interview.apply(:remove(more, 2))
  :needs_confirming(offer) = (try interview.next()).status else panic("the rent was for four")
  expect offer.context.map(fact => "{fact}")
    == ["name[1] = Ann", "name[2] = Cy", "name[3] = Di", "name[removed #1] = Bob"]
}

test "the last person can be removed, replaced and put back" {
  var interview = household()
  interview.apply(:remove(more, 4))
  expect interview.value(at("more", ["3"])) == :yes_no(false)
  interview.answer(at("more", ["3"]), :yes_no(true))
  expect interview.stop(at("name", ["4"]))?.status == :unanswered

  reply(edit interview, person("Ed", 2010, false))
  expect interview.preview_edit(:put_back(more)) == Preview {
    restored: [at("name", ["4"]), at("born", ["4"])],  // The edit changes more[4].
    next: at("rent"),
    is_route_known: true,
  }

  interview.apply(:put_back(more))
  expect outline(interview)
    == "{ann_and_bob} name[3]=Cy born[3]=1990 more[3]=yes name[4]=Di born[4]=2000 more[4]=yes "
      + "name[5]=Ed born[5]=2010 more[5]=no rent~900 phone=555"
}

test "people who are on hold aren't cut off when the one before them is removed" {
  var interview = household(["name"])
  interview.answer(at("name", ["2"]), :text("Rob"))
  expect interview.fates().get(at("name", ["3"])) == :on_hold
  expect interview.preview_edit(:remove(more, 2)).restored == round_of("2") + round_of("3")
  interview.apply(:remove(more, 2))
  expect outline(interview) == "{without_bob} rent~900 phone=555"
}

test "anyone can be removed and put straight back, however the section ends" {
  var interview = household(["name"])
  match each(0..4) {
    0 => {}
    1 => interview.answer(at("more", ["4"]), :yes_no(true))
    2 => interview.answer(at("more", ["3"]), :yes_no(false))
    else => interview.answer(at("name", ["3"]), :text("Si"))
  }

  before = interview
  interview.apply(:remove(more, each(1..=3)))
  interview.apply(:put_back(more))
  expect_same(interview, before)
}

test "a round that isn't on the route can't be removed, and nor can the only one" {
  var interview = household()
  expect_refused(interview, :remove(more, each(0, 5)), :no_such_round(more))
  expect_refused(interview, :remove(at("more", ["2"]), 2), :no_such_section(at("more", ["2"])))
  interview.answer(at("more", ["1"]), :yes_no(false))
  expect_refused(interview, :remove(more, 1), :only_round(more))
  expect_refused(interview, :remove(more, 2), :no_such_round(more))
}

test "someone who's put back after too few rounds says no, and the dormant ones stay dormant" {
  var interview = household()
  interview.apply(:remove(more, 3))
  interview.answer(at("more", ["1"]), :yes_no(false))
  interview.apply(:put_back(more))
  expect outline(interview) == "{ann} name[2]=Cy born[2]=1990 more[2]=no rent~900 phone=555"
  expect interview.stored(at("name", ["3"]))[0].value == :text("Bob")
}

test "someone who's put back in front of people on hold says yes" {
  var interview = household(["name"])
  interview.apply(:remove(more, 4))
  interview.answer(at("more", ["3"]), :yes_no(true))
  reply(edit interview, person("Ed", 2010, false))
  interview.answer(at("name", ["3"]), :text("Si"))
  interview.apply(:put_back(more))
  expect outline(interview)
    == "{ann_and_bob} name[3]=Si born[3]~1990 more[3]=yes name[4]=Di born[4]=2000 more[4]=yes "
      + "name[5]=Ed born[5]=2010 more[5]=no rent~900 phone=555"
}

test "round 1 is on the route if its questions are undecided, but not if its section is" {
  var outside = sunday_guests(:whole_section), inside = sunday_guests(:each_round)
  say(edit outside, [("year", "2027")])
  expect_refused(outside, :remove(more, 1), :no_such_round(more))

  say(edit inside, [("year", "2027")])
  inside.apply(:remove(more, 1))
  inside.confirm(at("day"))
  expect submitted(inside) == "year=2027 day=Sun name[1]=Bob more[1]=no"
}

test "a removed round follows the round around it as that's moved, removed and put back" {
  var interview = Interview(Form([
    :while_yes("more", [
      :while_yes("again", [ask("toy", "", :text), ask("again", "", :yes_no)]),
      ask("more", "", :yes_no),
    ]),
  ]))

  reply(edit interview, [:text("a"), :yes_no(false), :yes_no(true)])
  reply(edit interview, [:text("b"), :yes_no(true), :text("c"), :yes_no(false), :yes_no(true)])
  reply(edit interview, [:text("d"), :yes_no(false), :yes_no(false)])
  interview.apply(:remove(at("again", ["2"]), 2))
  interview.apply(:remove(more, 1))
  interview.apply(:remove(more, 1))
  first = at("again", ["1"])
  expect_refused(interview, :put_back(first), :nothing_to_put_back(first))

  interview.apply(:put_back(more))
  interview.apply(:put_back(first))
  expect submitted(interview)
    == "toy[1][1]=b again[1][1]=yes toy[1][2]=c again[1][2]=no more[1]=yes "
      + "toy[2][1]=d again[2][1]=no more[2]=no"
}
