import ./helpers { flashed, wet }
import ./job { Ink }
import ./model

fn job_of(inks: List<Ink>) -> Job { Job { stations: 8, dryers: 1, inks } }

test "inks go down as they're listed if that's allowed" {
  expect usual_order(job_of([wet(), flashed(), wet([0]), wet([1, 2]), wet()])) == [0, 1, 2, 3, 4]
}

test "an ink is pulled ahead of one that has to follow it" {
  expect usual_order(job_of([wet([2]), wet(), wet([3]), wet()])) == [3, 2, 0, 1]
}

test "inks that are pulled ahead stay as they're listed" {
  expect usual_order(job_of([wet([2, 1]), wet(), wet()])) == [1, 2, 0]
  expect usual_order(job_of([wet([2, 3]), wet(), wet(), wet([1])])) == [1, 2, 3, 0]
}

test "every set of orders among four inks gives the model's order, or a circle" {
  for orders in 0..(1 << 12) {
    job = job_of(List.filled_by(4, later => {
      others = List.filled_by(4, ink => Size(ink)).filter(ink => ink != later)
      var ink = wet()
      for at, earlier in others {
        if (orders & (1 << (3 * later + at))) != 0 { ink.after.push(earlier) }
      }

      ink
    }))

    if model.has_circle(job) {
      expect usual_order(job) fails _
    } else {
      expect usual_order(job) == model.usual_order(job)
    }
  }
}

test "the circle that's named doesn't depend on how the orders were written" {
  after: List<Size> = each([1, 2], [2, 1], [2, 1, 2])
  expect usual_order(job_of([wet(after), wet([0]), wet([0])])) fails Circle { inks: [0, 1] }
}

test "a circle names just the inks that are in it" {
  expect usual_order(job_of([wet([1]), wet([2]), wet([3]), wet([1])])) fails Circle {
    inks: [1, 2, 3],
  }

  expect usual_order(job_of([wet(), wet([1])])) fails Circle { inks: [1] }
}

test "a job can only end on a flashed ink that nothing follows" {
  expect flashed_finisher(job_of([flashed(), flashed(), flashed(), wet([2])])) == 1
  expect flashed_finisher(job_of([flashed(), wet([0])])) is none
  expect flashed_finisher(job_of([flashed(), flashed(), wet()]), other_than: 1) == 0
}
