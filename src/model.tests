// A slow planner, written from SPEC.md and the rules for coats alone. It tries every layout, and on
// each one follows every way that the stations could work or idle. It may flash when there's no
// need to, or at a later dryer than the first.
import ./job { Job }

type Station = empty | dryer | screen(Size)

// `printed` has a bit for each ink that has all its coats. `begun` is an ink that has only some.
type Shirt {
  printed: Int = 0,
  begun: Size? = none,
  coats_down: Int = 0,
  awaits_flash: Bool = false,
  is_hot: Bool = false,
}

pub fn fewest_revolutions(job: Job) -> Int? {
  var ring = List.filled(job.stations, Station.empty)
  best_layout(job, edit ring, 0, job.dryers)
}

// Tries every way to fill the stations from `at` on.
fn best_layout(job: Job, edit ring: List<Station>, at: Int, dryers_left: Int) -> Int? {
  unplaced =
    List.filled_by(job.inks.size, ink => Size(ink)).filter(ink => not ring.has(:screen(ink)))
  if unplaced.size > ring.size - at { return none }
  if at == ring.size { return revolutions_on(job, ring) }

  var choices = unplaced.map(ink => Station.screen(ink)), results = List<Int>()
  choices.push(:empty)
  if dryers_left > 0 { choices.push(:dryer) }
  for choice in choices {
    ring[at] = choice
    if best_layout(job, edit ring, at + 1, dryers_left - Int(choice == :dryer)) is some(count) {
      results.push(count)
    }
  }

  ring[at] = :empty
  results.min()
}

fn revolutions_on(job: Job, ring: [Station]) -> Int? {
  finished = (1 << job.inks.size) - 1
  var shirts: List<Shirt> = [Shirt {}], revolutions = 0
  loop {
    before = shirts.size
    for station in ring { shirts = after_stop(job, shirts, station) }
    revolutions += 1
    if shirts.any(shirt => shirt.printed == finished and not shirt.awaits_flash) {
      return revolutions
    }

    // A shirt can idle for a whole revolution, so the states only grow until they're all there.
    if shirts.size == before { return none }
  }
}

fn after_stop(job: Job, shirts: [Shirt], station: Station) -> List<Shirt> {
  var next = List<Shirt>()
  for shirt in shirts {
    next.push_unique(Shirt { ..shirt, is_hot: false })
    if station is :dryer {
      next.push_unique(Shirt { ..shirt, awaits_flash: false, is_hot: true })
    }

    if station is :screen(ink) and can_print(job, shirt, ink) {
      next.push_unique(after_print(job, shirt, ink))
    }
  }

  next
}

fn after_print(job: Job, shirt: Shirt, ink: Size) -> Shirt {
  coats_down = shirt.coats_down + 1
  if coats_down < job.inks[ink].coats {
    return Shirt { printed: shirt.printed, begun: ink, coats_down, awaits_flash: true }
  }

  Shirt { printed: shirt.printed | (1 << ink), awaits_flash: job.inks[ink].needs_flash }
}

fn can_print(job: Job, shirt: Shirt, ink: Size) -> Bool {
  if shirt.begun is some(other) and other != ink { return false }
  if shirt.is_hot or shirt.awaits_flash or shirt.has(ink) { return false }
  job.inks[ink].after.all(earlier => shirt.has(earlier))
}

fn Shirt.has(self, ink: Size) -> Bool { (@printed & (1 << ink)) != 0 }

// Whether one ink has to follow another, directly or through others.
pub fn follows(job: Job, later: Size, earlier: Size) -> Bool {
  var under = copy job.inks[later].after, at = 0
  while at < under.size {
    for ink in job.inks[under[at]].after { under.push_unique(ink) }
    at += 1
  }

  under.has(earlier)
}

pub fn has_circle(job: Job) -> Bool {
  any ink in 0..job.inks.size { follows(job, ink, ink) }
}

// README.md's rule for the usual order of the inks, in a job that has no circle.
pub fn usual_order(job: Job) -> List<Size> {
  var order = List<Size>()
  for ink in 0..job.inks.size { put_down(job, ink, edit order) }
  order
}

fn put_down(job: Job, ink: Size, edit order: List<Size>) {
  if order.has(ink) { return }
  for earlier in 0..job.inks.size {
    if follows(job, ink, earlier) { put_down(job, earlier, edit order) }
  }

  order.push(ink)
}
