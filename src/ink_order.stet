// Chooses the order in which the inks go down.
import ./job { Job, undercoats_of }
import ./plan { Plan, is_valid, must_follow }

part ink_order_proof

// Each of these inks has to go down after the next, and the last one after the first.
pub data Circle { inks: List<Size> }

// Whether each of these inks has to follow the next, and the last one the first.
pub spec fn is_circle(job: Job, inks: [Size]) -> Bool {
  inks.size > 0
    and must_follow(job, inks[inks.size - 1], inks[0])
    and every at in 1..inks.size { must_follow(job, inks[at - 1], inks[at]) }
}

// Whether this has each ink once, after those that have to go before it.
pub spec fn is_print_order(job: Job, order: [Size]) -> Bool {
  order.size == job.inks.size
    and (every ink in order { ink < job.inks.size })
    and order.all_distinct(ink => ink)
    and every i in 0..order.size {
      every j in 0..order.size {
        if must_follow(job, order[j], order[i]) { i < j }
      }
    }
}

// An ink is only ahead of one that's listed above it if that one, or an ink between them, has to
// follow it.
pub spec fn is_usual_order(job: Job, order: [Size]) -> Bool {
  every j in 0..order.size {
    every i in 0..j {
      order[i] < order[j] or any k in i + 1..j + 1 { must_follow(job, order[k], order[i]) }
    }
  }
}

// The inks as they're listed, except that those which an ink has to follow are pulled ahead of it.
pub fn usual_order(job: Job) -> List<Size> {
  claim if succeeds { is_print_order(job, result) and is_usual_order(job, result) }
  claim if fails {
    every plan: Plan { not is_valid(job, plan) }
  }

  claim if fails Circle { inks } { is_circle(job, inks) }

  order = from_last_to_first(job)
  if order.size < job.inks.size {
    prove every plan: Plan { not is_valid(job, plan) } by { stuck_has_no_plan(job, order, plan) }
    fail Circle { inks: find_circle(job, order) }
  }

  proof reversal_is_usual_order(job, order)
  order.reversed()
}

// Takes the last listed ink that no remaining ink has to follow, again and again. If there's a
// circle, it stops short.
fn from_last_to_first(job: Job) -> List<Size> {
  claim takes_last_free(job, result)
  claim every ink in 0..job.inks.size { not is_free(job, result, ink) }

  var followers = count_followers(job), free = Heap<Size>(), taken = List<Size>()
  for ink, count in followers {
    invariant is_heap(free.items(), is_listed_later)
    invariant every other: Size {
      free.items().count_of(other) == Int(other < ink and followers[other] == 0)
    }

    if count == 0 { free.push(ink, is_listed_later) }
  }

  while free.pop(is_listed_later) is some(ink) {
    invariant taken.size <= job.inks.size
    invariant takes_last_free(job, taken)
    invariant are_counted(job, taken, followers)
    invariant is_heap(free.items(), is_listed_later)
    invariant every other: Size {
      free.items().count_of(other) == Int(is_left(job, taken, other) and followers[other] == 0)
    }

    decreases job.inks.size - taken.size

    proof zero_means_free(job, taken, followers)
    prove is_last_free(job, taken, ink)
    proof one_more_taken(job, taken, ink)
    taken.push(ink)
    uncover(job.inks[ink].after, edit followers, edit free)
  }

  proof zero_means_free(job, taken, followers)
  taken
}

// Takes one follower from each of these inks, and frees those that have none left.
fn uncover(inks: [Size], edit followers: [Int], edit free: Heap<Size>) {
  proved require is_heap(free.items(), is_listed_later)
  proved require every ink in inks {
    ink < followers.size and followers[ink] >= inks.count_of(ink)
  }

  claim is_heap(free.items(), is_listed_later)
  claim every ink in 0..followers.size {
    followers[ink] == (old followers)[ink] - inks.count_of(ink)
  }

  claim every ink: Size {
    free.items().count_of(ink)
      == (old free).items().count_of(ink) + Int(inks.has(ink) and followers[ink] == 0)
  }

  claim never panics
  claim terminates

  for at, ink in inks {
    invariant every other in 0..followers.size {
      followers[other] == (old followers)[other] - inks[..at].count_of(other)
    }

    followers[ink] -= 1
    if followers[ink] == 0 { free.push(ink, is_listed_later) }
  }
}

fn is_listed_later(a: Size, b: Size) -> Bool { a > b }

// For each ink, the number of orders that put another after it.
fn count_followers(job: Job) -> List<Int> {
  claim are_counted(job, [], result)

  var followers = List.filled(job.inks.size, 0)
  for ink in job.inks {
    for earlier in ink.after { followers[earlier] += 1 }
  }

  followers
}

// Each ink that wasn't taken has a follower that wasn't either, so going from one to the next has
// to come round. It goes by the first listed ones, so the order of the job file's lines doesn't
// matter.
fn find_circle(job: Job, taken: [Size]) -> List<Size> {
  proved require taken.size < job.inks.size
  proved require every ink in 0..job.inks.size { not is_free(job, taken, ink) }
  claim is_circle(job, result)
  claim never panics

  is_taken = Set.of(taken)
  var follower = List.filled(job.inks.size, Size(0)), ink: Size = 0
  for later, candidate in reverse job.inks {
    invariant is_left(job, taken, ink) or every other in later..job.inks.size { taken.has(other) }
    invariant every other in later..job.inks.size {
      if not taken.has(other) {
        every earlier in job.inks[other].after {
          is_left(job, taken, follower[earlier]) and must_follow(job, follower[earlier], earlier)
        }
      }
    }

    if is_taken.has(later) { continue }
    ink = later
    for earlier in candidate.after { follower[earlier] = later }
  }

  proof some_ink_is_left(job, taken)
  var path = List<Size>(), is_on_path = List.filled(job.inks.size, false)
  while not is_on_path[ink] {
    decreases is_on_path.count(is_on => not is_on)
    invariant every other in 0..job.inks.size { is_on_path[other] == path.has(other) }
    invariant every at in 1..path.size { must_follow(job, path[at], path[at - 1]) }
    invariant if path.last() is some(last) { must_follow(job, ink, last) }

    is_on_path[ink] = true
    path.push(ink)
    ink = follower[ink]
  }

  start = path.find(ink) else panic("the ink is on the path")
  [ink] + path[start + 1..].reversed()
}

// Whether this ink needs flashing and no ink has to follow it.
pub spec fn is_flashed_finisher(job: Job, last: Int) -> Bool {
  0 <= last < job.inks.size
    and job.inks[last].needs_flash
    and every later in 0..job.inks.size { not must_follow(job, later, last) }
}

pub spec fn can_end_on_flash(job: Job) -> Bool {
  any last in 0..job.inks.size { is_flashed_finisher(job, last) }
}

// The last listed ink that needs flashing and that no ink has to follow. A job that ends with such
// an ink doesn't have to cool after its last flash.
pub fn flashed_finisher(job: Job, other_than: Size? = none) -> Size? {
  claim if other_than is none { (result is not none) == can_end_on_flash(job) }
  claim if result is some(last) { is_flashed_finisher(job, last) and other_than != last }
  claim if result is none {
    every last in 0..job.inks.size { other_than == last or not is_flashed_finisher(job, last) }
  }

  covered = Set.of(job.inks.flat_map(ink => ink.after))
  for index, ink in reverse job.inks {
    if ink.needs_flash and not covered.has(index) and other_than != index { return index }
  }

  none
}

// The same order, but with `last` moved to the end.
pub fn ending_with(job: Job, order: [Size], last: Size) -> List<Size> {
  proved require is_print_order(job, order) and is_flashed_finisher(job, last)
  claim is_print_order(job, result) and result.last() == last
  claim never panics

  proof pigeonhole_in_range(order, ink => ink, 0, job.inks.size)
  at = order.find(last) else panic("every ink is in the order")
  var moved = copy order
  moved.remove(at)
  moved.push(last)
  moved
}

// The same order, but with `first` moved to the start.
pub fn starting_with(job: Job, order: [Size], first: Size) -> List<Size> {
  proved require is_print_order(job, order)
  proved require first < job.inks.size and job.inks[first].after.is_empty()
  claim is_print_order(job, result) and result[0] == first
  claim order.last() == first or result.last() == order.last()
  claim never panics

  proof pigeonhole_in_range(order, ink => ink, 0, job.inks.size)
  at = order.find(first) else panic("every ink is in the order")
  var moved = copy order
  moved.remove(at)
  moved.insert(0, first)
  moved
}
