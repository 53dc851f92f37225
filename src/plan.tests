import ./job { Ink }

// White is flashed, and red goes on top of it.
fn white_then_red(stations: Int = 4, dryers: Int = 1) -> Job {
  inks: List<Ink> = [Ink { name: "white", needs_flash: true }, Ink { name: "red", after: [0] }]
  Job { stations, dryers, inks }
}

fn at(revolution: Int, station: Int) -> Stop { Stop { revolution, station } }

fn two_step_plan(white: Stop, flash: Stop, red: Stop) -> Plan {
  Plan {
    revolutions: 2,
    dryer_stations: [flash.station],
    steps: [Step { ink: 0, print: white, flash }, Step { ink: 1, print: red }],
  }
}

fn good_plan() -> Plan { two_step_plan(at(1, 1), at(1, 2), at(1, 4)) }
fn accepts(plan: Plan) -> Bool { passes_check(white_then_red(), plan) }

test "an empty station or an idle screen cools the shirt" {
  expect accepts(good_plan())
  expect accepts(two_step_plan(at(1, 1), at(1, 4), at(2, 2)))
  expect accepts(two_step_plan(at(1, 1), at(1, 2), at(2, 3)))
}

test "a print right after a flash is rejected, even where the revolution wraps" {
  expect not accepts(two_step_plan(at(1, 1), at(1, 2), at(1, 3)))
  expect not accepts(two_step_plan(at(1, 2), at(1, 4), at(2, 1)))
}

test "a flash that's early, late or missing is rejected" {
  expect not accepts(two_step_plan(at(1, 2), at(1, 1), at(1, 4)))
  expect not accepts(two_step_plan(at(1, 1), at(1, 3), at(1, 2)))

  var plan = good_plan()
  plan.steps[0].flash = none
  expect not accepts(plan)
}

test "an ink that's out of order, missing, repeated or unknown is rejected" {
  red = Step { ink: 1, print: at(1, 1) }
  white = Step { ink: 0, print: at(1, 3), flash: at(2, 2) }
  expect not accepts(Plan { ..good_plan(), steps: [red, white] })
  expect not accepts(Plan { ..good_plan(), steps: [white] })

  var plan = good_plan()
  plan.steps[1] = Step { ink: each(0, 2), print: at(1, 4), flash: at(2, 2) }
  expect not accepts(plan)
}

test "a layout that doesn't fit the press is rejected" {
  expect not passes_check(white_then_red(stations: 3), good_plan())
  expect not passes_check(white_then_red(dryers: 0), good_plan())
  expect not accepts(Plan { ..good_plan(), dryer_stations: [3] })
  expect not accepts(two_step_plan(at(1, 1), at(1, 2), at(2, 1)))
  expect not accepts(two_step_plan(at(1, 1), at(1, 2), at(2, 2)))
  expect not accepts(two_step_plan(at(1, 1), at(1, 2), at(3, 4)))
}
