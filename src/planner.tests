import ./helpers { Few, flashed, wet }
import ./job { Ink }
import ./model

fn order_of(job: Job) -> List<Size> { best_plan(job).plan.steps.map(step => step.ink) }

test "a flashed ink is moved to the end only if that saves a revolution" {
  inks: List<Ink> = [flashed(), wet()]
  expect order_of(Job { stations: 4, dryers: 1, inks }) == [0, 1]
  expect order_of(Job { stations: 3, dryers: 1, inks }) == [1, 0]
}

test "a job that can't fit is refused with its reason" {
  inks: List<Ink> = [flashed(), wet([0])]
  expect best_plan(Job { stations: 8, dryers: 0, inks }) fails :no_dryer
  expect best_plan(Job { stations: 2, dryers: 1, inks }) fails :too_few_stations(3)
  expect best_plan(Job { stations: 1, dryers: 1, inks: [wet(), wet()] }) fails :too_few_stations(2)
  expect best_plan(Job { stations: 8, dryers: 1, inks: [wet([1]), wet([0])] }) fails :circle([0, 1])
}

fn revolutions(job: Job) -> Int? {
  best = best_plan(job) catch _ { return none }
  best.plan.revolutions
}

test "every small job in a fixed order takes as many revolutions as a full search finds" {
  for count in 1..=4 {
    for flashes in 0..(1 << count) {
      inks = List.filled_by(count, ink => Ink {
        name: "",
        needs_flash: (flashes & (1 << ink)) != 0,
        after: if ink == 0 { [] } else { [ink - 1] },
      })

      for stations in 1..=7 {
        for dryers in 0..=3 {
          job = Job { stations, dryers, inks }
          expect revolutions(job) == model.fewest_revolutions(job)
        }
      }
    }
  }
}

// The orders may repeat, point forward or form a circle.
test "a job with any orders takes as many revolutions as a full search finds" (
  more_inks: Few,
  free_stations: Few,
  dryers: Few,
  flashes: [Bool; 4],
  orders: [(Few, Few)?; 3],
) {
  var inks = List.filled_by(1 + more_inks, ink => Ink { name: "", needs_flash: flashes[ink] })
  for pair in orders {
    (later, earlier) = pair else continue
    if later < inks.size and earlier < inks.size { inks[later].after.push(earlier) }
  }

  job = Job { stations: inks.size + free_stations, dryers, inks }
  expect revolutions(job) == model.fewest_revolutions(job)
}

fn coated(coats: Int, needs_flash: Bool = false) -> Ink {
  Ink { name: "coated", coats, needs_flash }
}

test "extra coats need a dryer and a station for it" {
  inks: List<Ink> = [wet(), coated(2)]
  expect best_plan(Job { stations: 2, dryers: 0, inks }) fails :no_dryer
  expect best_plan(Job { stations: 2, dryers: 1, inks }) fails :too_few_stations(3)
  expect best_plan(Job { stations: 9, dryers: 3, inks }).plan.dryer_stations == [3]
}

test "on a full press, the screen right after the dryer is the first with the fewest coats" {
  inks: List<Ink> = [coated(9), coated(3), coated(2), coated(2)]
  found = best_plan(Job { stations: 5, dryers: 1, inks }).plan
  expect found.dryer_stations == [3] and found.revolutions == 1 + 12 + 1
}

// Each digit of `choice`, in base 6, gives an ink 1 to 3 coats, with a flash or without.
fn coated_inks(count: Int, choice: Int) -> List<Ink> {
  List.filled_by(count, ink => {
    digit = choice / 6.pow(ink) % 6
    coated(1 + digit / 2, needs_flash: digit % 2 == 1)
  })
}

test "every small job with coats, in a fixed order, takes as many revolutions as a search finds" {
  set_time_limit(120s)
  count = each(1, 2, 3)
  free_stations = each(0, 1, 2, 3)
  for choice in 0..6.pow(count) {
    var inks = coated_inks(count, choice)
    for ink in 1..count { inks[ink].after.push(ink - 1) }
    for dryers in 0..=free_stations {
      job = Job { stations: count + free_stations, dryers, inks }
      expect revolutions(job) == model.fewest_revolutions(job)
    }
  }
}

fn order_on_full_press(inks: List<Ink>) -> List<Size> {
  order_of(Job { stations: inks.size + 1, dryers: 1, inks })
}

test "an ink with the fewest coats is moved to the start only if that saves a revolution" {
  white = coated(2, needs_flash: true)
  expect order_on_full_press([coated(3), wet(), wet(), white]) == [1, 0, 2, 3]
  expect order_on_full_press([white, white, coated(3), wet()]) == [3, 0, 2, 1]
  expect order_on_full_press([wet(), white, white]) == [0, 1, 2]
  expect order_on_full_press([coated(3), wet([0]), white]) == [0, 1, 2]
  expect order_on_full_press([coated(3), wet()]) == [0, 1]
  expect order_of(Job { stations: 5, dryers: 1, inks: [coated(3), wet(), white] }) == [0, 1, 2]
}

test "if only the last flashed ink can start, an earlier one finishes" {
  expect order_on_full_press([coated(2, needs_flash: true), coated(2), flashed()]) == [2, 1, 0]
  expect order_on_full_press([coated(2), flashed()]) == [0, 1]
}

// Each bit of `orders` puts one ink before another.
test "every job of three inks with coats on a full press takes as many revolutions as a search finds" {
  set_time_limit(120s)
  orders = each(0..64)
  for choice in 0..6.pow(3) {
    var inks = coated_inks(3, choice)
    for bit, (earlier, later) in [(0, 1), (0, 2), (1, 0), (1, 2), (2, 0), (2, 1)] {
      if (orders & (1 << bit)) != 0 { inks[later].after.push(earlier) }
    }

    job = Job { stations: 4, dryers: 1, inks }
    expect revolutions(job) == model.fewest_revolutions(job)
  }
}
