import ../retrace { FormError, Incomplete, Refusal, at }

test "a refusal names its place" {
  place = at("age", ["2"])
  refusal = each(
    Refusal.off_route(place),
    :waiting(place),
    :does_not_fit(place),
    :nothing_to_confirm(place),
  )

  expect "{refusal}".contains("age[2]")
  expect "{Incomplete { next: place }}" == "age[2] still has to be answered or confirmed"
}

test "a mistake in a form names its question" {
  mistake = each(
    FormError.repeated_id("age"),
    :not_earlier("age"),
    :unanswerable("age"),
    :repeated_option("age"),
    :impossible_test("age"),
    :cannot_drive_section("age"),
    :too_many_rounds("age"),
  )

  expect "{mistake}".contains("age")
}
