import ./job { Ink }

fn wet(after: List<Size> = []) -> Ink { Ink { name: "wet", after } }
fn flashed(after: List<Size> = []) -> Ink { Ink { name: "flashed", needs_flash: true, after } }
fn job_of(inks: List<Ink>) -> Job { Job { stations: 8, dryers: 1, inks } }

test "the listed order is kept if it's allowed" {
  expect as_listed(job_of([wet(), flashed(), wet([0]), wet([1, 2]), wet()])) == [0, 1, 2, 3, 4]
}

test "an ink is pulled ahead of one that has to follow it" {
  expect as_listed(job_of([wet([2]), wet(), wet([3]), wet()])) == [3, 2, 0, 1]
}

test "a loop names just the inks that are in it" {
  expect as_listed(job_of([wet([1]), wet([2]), wet([3]), wet([1])])) fails OrderLoop {
    inks: [1, 2, 3],
  }

  expect as_listed(job_of([wet(), wet([1])])) fails OrderLoop { inks: [1] }
}

test "inks that don't close a loop aren't taken for one" {
  job = job_of([wet([1]), wet([2]), wet([1])])
  expect is_loop(job, [1, 2])
  expect not is_loop(job, [0, 1, 2]) and not is_loop(job, [3]) and not is_loop(job, [])
}

test "a job can only end on a flashed ink that nothing follows" {
  expect flashed_finisher(job_of([flashed(), flashed(), flashed(), wet([2])])) == 1
  expect flashed_finisher(job_of([flashed(), wet([0])])) is none
}
