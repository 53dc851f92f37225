import ./job { Ink }

// White is flashed, and red goes on top of it.
fn white_then_red(stations: Int = 4, dryers: Int = 1) -> Job {
  inks: List<Ink> = [Ink { name: "white", needs_flash: true }, Ink { name: "red", after: [0] }]
  Job { stations, dryers, inks }
}

fn at(revolution: Int, station: Int) -> Stop { Stop { revolution, station } }

fn two_step_plan(white: Stop, flash: Stop, red: Stop) -> Plan {
  Plan {
    revolutions: 2,
    dryer_stations: [flash.station],
    steps: [Step { ink: 0, print: white, flash }, Step { ink: 1, print: red }],
  }
}

fn good_plan() -> Plan { two_step_plan(at(1, 1), at(1, 2), at(1, 4)) }
fn accepts(plan: Plan) -> Bool { passes_check(white_then_red(), plan) }

test "an empty station or an idle screen cools the shirt" {
  expect accepts(good_plan())
  expect accepts(two_step_plan(at(1, 1), at(1, 4), at(2, 2)))
  expect accepts(two_step_plan(at(1, 1), at(1, 2), at(2, 3)))
}

test "a print right after a flash is rejected, even where the revolution wraps" {
  expect not accepts(two_step_plan(at(1, 1), at(1, 2), at(1, 3)))
  expect not accepts(two_step_plan(at(1, 2), at(1, 4), at(2, 1)))
}

test "a flash that's early, late or missing is rejected" {
  expect not accepts(two_step_plan(at(1, 2), at(1, 1), at(1, 4)))
  expect not accepts(two_step_plan(at(1, 1), at(1, 3), at(1, 2)))

  var plan = good_plan()
  plan.steps[0].flash = none
  expect not accepts(plan)
}

test "an ink that's out of order, missing, repeated or unknown is rejected" {
  red = Step { ink: 1, print: at(1, 1) }
  white = Step { ink: 0, print: at(1, 3), flash: at(2, 2) }
  expect not accepts(Plan { ..good_plan(), steps: [red, white] })
  expect not accepts(Plan { ..good_plan(), steps: [white] })

  var plan = good_plan()
  plan.steps[1] = Step { ink: each(0, 2), print: at(1, 4), flash: at(2, 2) }
  expect not accepts(plan)
}

test "a layout that doesn't fit the press is rejected" {
  expect not passes_check(white_then_red(stations: 3), good_plan())
  expect not passes_check(white_then_red(dryers: 0), good_plan())
  expect not accepts(Plan { ..good_plan(), dryer_stations: [3] })
  expect not accepts(two_step_plan(at(1, 1), at(1, 2), at(2, 1)))
  expect not accepts(two_step_plan(at(1, 1), at(1, 2), at(2, 2)))
  expect not accepts(two_step_plan(at(1, 1), at(1, 2), at(3, 4)))
}

// Red is printed at (1, 4) and flashed at (2, 1). Then white gets two coats, of which the last is
// at (4, 2) and isn't flashed. Station 3 is empty, and station 5 has another dryer.
fn accepts_under_white(undercoats: List<Undercoat>, last_coat: Stop = at(4, 2)) -> Bool {
  inks: List<Ink> = [Ink { name: "red", needs_flash: true }, Ink { name: "white", coats: 2 }]
  red = Step { ink: 0, print: at(1, 4), flash: at(2, 1) }
  white = Step { ink: 1, undercoats, print: last_coat }
  plan = Plan { revolutions: 5, dryer_stations: [1, 5], steps: [red, white] }
  passes_check(Job { stations: 5, dryers: 2, inks }, plan)
}

fn coat(print: Stop, flash: Stop) -> Undercoat { Undercoat { print, flash } }

test "an ink needs exactly its coats, from one screen" {
  good = coat(at(3, 2), at(3, 5))
  expect accepts_under_white([good])
  expect not accepts_under_white([])
  expect not accepts_under_white([good, coat(at(4, 2), at(4, 5))], last_coat: at(5, 2))
  expect not accepts_under_white([coat(at(3, 3), at(3, 5))])
}

test "an undercoat has to be flashed at a dryer, and cool, before the next coat" {
  expect not accepts_under_white([coat(at(3, 2), at(3, 3))])
  expect not accepts_under_white([coat(at(3, 2), at(3, 1))])
  expect not accepts_under_white([coat(at(3, 2), at(4, 5))])
  expect not accepts_under_white([coat(at(3, 2), at(4, 1))])
  expect accepts_under_white([coat(at(3, 2), at(4, 1))], last_coat: at(5, 2))
}

test "an ink's first coat waits until the ink before it is flashed and has cooled" {
  expect not accepts_under_white([coat(each(at(1, 2), at(2, 2)), at(3, 5))])
}
