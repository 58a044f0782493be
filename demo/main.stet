// Someone sets up a shop, goes back to change their second answer, and then thinks better of it.

import retrace { Form, Interview, Place, Value, ask, at }

fn shop_form() -> Form {
  Form([
    ask("name", "What's the shop called?", :text),
    ask("country", "Where is it based?", :one_of(["US", "France"])),
    :either(
      :equals("country", :text("US")),
      [ask("state", "In which state?", :text)],
      [ask("vat", "What's its VAT number?", :text)],
    ),
    ask("products", "What does it sell?", :list),
    :for_each("products", [
      // A price of 12 means dollars in one country, and euros in the other.
      ask("price", "What does this cost?", :number(1, 10_000), depends_on: ["country"]),
    ]),
  ])
}

fn main() {
  var interview = Interview(shop_form())
  replies: List<Value> = [
    :text("Brew"),
    :text("US"),
    :text("Ohio"),
    :items(["tea", "mugs"]),
    :number(4),
    :number(12),
  ]

  for reply in replies {
    stop = interview.next() else panic("the form has a question for each reply")
    Console.print("{stop.place}: {stop.question.text} > {reply}")
    interview.answer(stop.place, reply)
  }

  change_country(edit interview, "France")
  interview.answer(at("vat"), :text("FR123"))
  interview.answer(at("price", ["tea"]), :number(3))
  if interview.next() is some(stop) and stop.status is :needs_confirming(offer) {
    Console.print("{stop.place} was {offer.value} when {offer.context[0]}. Keep it? > yes")
    interview.confirm(stop.place)
  }

  print_result(interview)
  change_country(edit interview, "US")
  print_result(interview)
}

fn change_country(edit interview: Interview, country: Str) {
  preview = interview.preview(at("country"), :text(country))
  Console.print("\nChanging the country to {country}")
  print_places("to answer", preview.to_answer)
  print_places("to confirm", preview.to_confirm)
  print_places("on hold", preview.on_hold)
  print_places("going dormant", preview.dormant)
  print_places("coming back", preview.restored)
  interview.answer(at("country"), :text(country))
}

fn print_places(title: Str, places: [Place]) {
  if places.is_empty() { return }
  Console.print("  {title}: {places.map(place => "{place}").join(", ")}")
}

fn print_result(interview: Interview) {
  Console.print("Submitted:")
  for fact in interview.submit() { Console.print("  {fact}") }
}
