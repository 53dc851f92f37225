import ./job { Ink }
import ./plan

fn Stop.text(self) -> Text { "{@revolution}.{@station}" }

// White has three coats and red has one, and neither is flashed at the end. Returns the number of
// revolutions, and each coat as revolution.station, with its flash after a +.
fn trip(stations: Int, dryer_stations: List<Int>, white: Int, red: Int) -> (Int, Text) {
  inks: List<Ink> = [Ink { name: "white", coats: 3 }, Ink { name: "red" }]
  job = Job { stations, dryers: 2, inks }
  steps: List<Step> = [
    Step { ink: 0, print: Stop { revolution: 1, station: white } },
    Step { ink: 1, print: Stop { revolution: 1, station: red } },
  ]
  found = add_undercoats(job, Plan { revolutions: 1, dryer_stations, steps })
  expect plan.passes_check(job, found)

  coats = found.steps.flat_map(step => {
    step.undercoats.map(coat => "{coat.print.text()}+{coat.flash.text()}") + [step.print.text()]
  })

  (found.revolutions, coats.join(" "))
}

test "an undercoat is flashed at the next dryer, and takes one more revolution" {
  expect trip(3, [2], white: 1, red: 3) == (3, "1.1+1.2 2.1+2.2 3.1 3.3")
  expect trip(5, [1, 3], white: 2, red: 4) == (3, "1.2+1.3 2.2+2.3 3.2 3.4")
  expect trip(4, [1], white: 3, red: 4) == (3, "1.3+2.1 2.3+3.1 3.3 3.4")
}

test "a screen right after the only dryer waits a revolution for each coat to cool" {
  expect trip(3, [3], white: 1, red: 2) == (5, "1.1+1.3 3.1+3.3 5.1 5.2")
  expect trip(3, [1], white: 2, red: 3) == (5, "1.2+2.1 3.2+4.1 5.2 5.3")
}
