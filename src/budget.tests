import ./job { Ink }

fn job_of(stations: Int, dryers: Int, inks: Int, flashes: Int) -> Job {
  Job {
    stations,
    dryers,
    inks: List.filled_by(inks, i => Ink { name: "", needs_flash: i < flashes }),
  }
}

test "a job with no flashes takes one revolution and no dryer" {
  expect cheapest(job_of(4, 2, inks: 4, flashes: 0), false)
    == Budget { revolutions: 1, dryers: 0, idle_passes: 0 }
}

test "one revolution takes a dryer and a gap for each flash, except a gap at the very end" {
  expect cheapest(job_of(8, 2, inks: 4, flashes: 2), false)?.revolutions == 1
  expect cheapest(job_of(7, 2, inks: 4, flashes: 2), true)?.revolutions == 1
  expect cheapest(job_of(7, 2, inks: 4, flashes: 2), false)?.revolutions == 2
  expect cheapest(job_of(8, 1, inks: 4, flashes: 2), true)?.revolutions == 2
}

test "a dryer with no gap after it sits out a pass" {
  expect cheapest(job_of(5, 1, inks: 4, flashes: 3), false)
    == Budget { revolutions: 4, dryers: 1, idle_passes: 1 }
}

test "a dryer that saves no revolution is left off" {
  expect cheapest(job_of(10, 4, inks: 5, flashes: 4), false)
    == Budget { revolutions: 2, dryers: 2, idle_passes: 0 }
}

test "there's no budget without room for the screens and a dryer" {
  expect cheapest(job_of(3, 1, inks: 4, flashes: 0), false) is none
  expect cheapest(job_of(4, 1, inks: 4, flashes: 1), true) is none
  expect cheapest(job_of(9, 0, inks: 4, flashes: 1), true) is none
}

test "the largest press doesn't overflow" {
  expect cheapest(job_of(Int.max_value(), Int.max_value(), inks: 4, flashes: 3), false)
    == Budget { revolutions: 1, dryers: 3, idle_passes: 0 }
}
