import ./example

const window = "Window 17:30"

test "a table that's moved twice is moved once, and moving it back undoes that" {
  (saved, start) = (example.plan(), clock.at(17, 30))
  once = with_change([], :seat(window, start, clock.at(17, 45)), saved)
  twice = with_change(once, :seat(window, clock.at(17, 45), clock.at(18, 0)), saved)
  expect twice == [:seat(window, start, clock.at(18, 0))]
  expect twice[0].describe(saved) == "Move Window from 17:30 to 18:00"
  expect with_change(twice, :seat(window, clock.at(18, 0), start), saved).is_empty()
}

test "a change fits the plan that it was made for, and not once it has been applied" {
  saved = example.plan()
  change: Change = each(
    Change.serve("Koldskål", "Heath bowl", "Broth cup"),
    :seat(window, clock.at(17, 30), clock.at(17, 0)),
    :wash(15, 10),
    :allow(0, 5),
  )

  expect change.fits(saved) and not change.fits(applied(saved, [change]))
  expect not change.fits(Plan { washing: 20, allowance: 20 })
}

expect not Change.serve("Koldskål", "Heath bowl", "gone").fits(example.plan())

test "a course and a party that share an id aren't taken for one thing" {
  var saved = example.plan()
  saved.courses[0].id = window
  moved: Change = :seat(window, clock.at(17, 30), clock.at(17, 45))
  reused: Change = :serve(window, "Pebble stand", "Dune plate")
  expect with_change([moved], reused, saved) == [moved, reused]
}
