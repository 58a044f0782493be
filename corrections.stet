// Says what each stored answer becomes when the spelling of a text is corrected.

import ./memory { Answer, Context }
import ./values { Fact, Place, Value }

pub data Correction { place: Place, old_text: Text, new_text: Text }

fn Correction.is_misspelled(self, place: Place, value: Value) -> Bool {
  place == @place and value is :text(text) and text == @old_text
}

fn Correction.value(self, place: Place, value: Value) -> Value {
  if @is_misspelled(place, value) { :text(@new_text) } else { value }
}

pub fn Correction.context(self, context: Context) -> Context {
  context.map(fact => Fact { place: fact.place, value: @value(fact.place, fact.value) })
}

pub fn Correction.answers(self, place: Place, answers: [Answer]) -> List<Answer> {
  answers.map(answer => Answer {
    value: @value(place, answer.value),
    context: @context(answer.context),
  })
}
