expect Cast.new(["Layla", "Omar", "Layla"]) fails :already_in_cast("Layla")
expect Cast.new(["Layla", " "]) fails :blank_name
expect Cast.new(["ليلى", "عمر"]).dancers == ["ليلى", "عمر"]

test "one return undoes an absence that was marked twice" {
  var cast = Cast.new(["Layla", "Omar"])
  cast.mark_absent("Omar")
  cast.mark_absent("Omar")
  expect cast.absent == ["Omar"]
  expect cast.is_present("Layla") and not cast.is_present("Omar")

  cast.mark_present("Omar")
  expect cast.is_present("Omar")
}

test "a dancer who leaves the cast takes their absence with them" {
  var cast = Cast.new(["Layla", "Omar", "Rami"])
  cast.mark_absent("Omar")
  cast.remove("Omar")
  expect cast.dancers == ["Layla", "Rami"]

  cast.add("Omar")
  expect cast.is_present("Omar")
}

test "a misspelled name is refused" {
  var cast = Cast.new(["Layla"])
  expect cast.mark_absent("Leila") fails :not_in_cast("Leila")
  expect cast.mark_present("Leila") fails :not_in_cast("Leila")
  expect cast.remove("Leila") fails :not_in_cast("Leila")
}
