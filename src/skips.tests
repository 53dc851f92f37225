fn printed(after: List<Size> = []) -> Ink { Ink { name: "printed", after } }
fn skipped(after: List<Size> = []) -> Ink { Ink { name: "skipped", after, is_skipped: true } }
fn run_of(inks: List<Ink>) -> Run { Run(Job { stations: 8, dryers: 1, inks }) }

fn orders_left(inks: List<Ink>) -> List<List<Size>> {
  run_of(inks).job().inks.map(ink => ink.after.sorted())
}

test "the inks that are left keep their names, coats, flashes and orders" {
  white = Ink { name: "white", coats: 2, needs_flash: true, is_skipped: true }
  gold = Ink { name: "gold", coats: 3, needs_flash: true }
  run = run_of([white, Ink { name: "red", after: [0, 3] }, skipped(), gold])
  expect run.job() == Job { stations: 8, dryers: 1, inks: [Ink { name: "red", after: [1] }, gold] }
  expect run.skipped_names() == ["white", "skipped"]
}

test "a job that skips nothing is left as it is" {
  run = run_of([printed([1, 1]), printed()])
  expect run.job() == run.as_read and run.skipped_names().is_empty()
}

test "an order holds through any number of skipped inks" {
  expect orders_left([printed([1]), skipped([2]), printed()]) == [[1], []]
  expect orders_left([printed([1, 2]), skipped([2]), skipped([3, 4]), printed(), printed()])
    == [[1, 2], [], []]
}

test "inks on the same side of a skipped one get no order between them" {
  expect orders_left([skipped(), printed([0]), printed([0])]) == [[], []]
  expect orders_left([printed(), printed(), skipped([0, 1])]) == [[], []]
}

test "inks that follow the same skipped inks share just the orders that pass through those" {
  inks: List<Ink> = [printed(), printed(), printed(), skipped([0]), skipped([1])]
  expect orders_left(inks + [printed([3, 2]), printed([3]), printed([4, 3]), printed([3, 4, 3])])
    == [[], [], [], [0, 2], [0], [0, 1], [0, 1]]
}

test "a circle is only left if it has an ink that's printed" {
  expect orders_left([printed([1]), skipped([0])]) == [[0]]
  expect orders_left([printed([1]), skipped([2]), skipped([1, 3]), printed()]) == [[1], []]
}
