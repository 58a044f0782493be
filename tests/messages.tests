import ../retrace { EditRefusal, FormError, Incomplete, Refusal, at }

test "a refusal names its place" {
  place = at("age", ["2"])
  refusal = each(
    Refusal.off_route(place),
    :waiting(place),
    :does_not_fit(place),
    :nothing_to_confirm(place),
  )

  expect "{refusal}".contains("age[2]")
  expect "{Incomplete { next: place }}" == "age[2] still has to be answered or confirmed"
}

test "the refusal of an edit names its section" {
  place = at("litter", ["Rex"])
  refusal = each(
    EditRefusal.no_such_section(place),
    :driver_does_not_stand(place),
    :no_such_round(place),
    :no_such_item(place),
    :nothing_to_put_back(place),
    :count_out_of_range(place),
    :only_round(place),
    :cannot_say_yes(place),
    :rounds_on_hold(place),
    :would_go_dormant(place),
    :name_in_use(place),
    :not_free_text(place),
    :no_standing_answer(place),
    :answers_clash(place),
  )

  expect "{refusal}".contains("litter[Rex]")
}

test "a mistake in a form names its question" {
  mistake = each(
    FormError.repeated_id("age"),
    :not_earlier("age"),
    :unanswerable("age"),
    :repeated_option("age"),
    :impossible_test("age"),
    :cannot_drive_section("age"),
    :too_many_rounds("age"),
  )

  expect "{mistake}".contains("age")
}
