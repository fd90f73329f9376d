import sim
import ./job { max_pages }

// Memory has 10,000 pages, and 100 fit in a pause.
fn decisions(
  lefts: [Size],
  working_set: Size,
  max_throttle: Throttle,
  interrupted: [Size] = [],
) -> List<(Decision, Int)> {
  var policy = Policy.new(10_000, 100, max_throttle, may_shorten: true)
  var made = List<(Decision, Int)>()
  for at, left in lefts {
    decision = policy.decide(left, working_set, is_interrupted: interrupted.has(at))
    made.push((decision, policy.throttle))
  }

  made
}

test "rounds that make progress are left alone until the rest fits" {
  expect decisions([5000, 101, 100], 90, 99) == [(:copy_again, 0), (:copy_again, 0), (:pause, 0)]
}

test "a pause is put off only once, to shorten it" {
  expect decisions([100, 100], 20, 99) == [(:shorten, 0), (:pause, 0)]
}

test "below the highest throttle, progress is a gain of more than an eighth" {
  expect decisions([8749], 200, 99) == [(:copy_again, 0)]
  expect decisions([8750], 200, 99) == [(:throttle, 75)]
}

test "each throttle takes at least a quarter of the speed that's left" {
  expect decisions([9000, 9000], 10, 99) == [(:throttle, 25), (:throttle, 44)]
}

test "a throttle is judged against the round that called for it" {
  expect decisions([1000, 5000, 3000], 200, 99)
    == [(:copy_again, 0), (:throttle, 75), (:copy_again, 75)]
}

test "at the highest throttle, it gives up after three rounds in a row with no progress" {
  expect decisions([9000, 9000, 8999, 8999, 9500, 8999], 100, 50) == [
    (:throttle, 50),
    (:retry, 50),
    (:copy_again, 50),
    (:retry, 50),
    (:retry, 50),
    (:give_up, 50),
  ]
}

test "if the forecast doesn't fit, progress is a gain of over 1% on the best round" {
  // A round with no progress isn't the best, so two small gains can add up to one that counts.
  made = decisions([9900, 9899, 9850, 9800, 9703, 9703, 9703], 101, 0)
  expect made.map(step => step.0)
    == [:retry, :copy_again, :retry, :copy_again, :retry, :retry, :give_up]
}

test "the state page is left out after a stall whose forecast fits, until there's progress" {
  var policy = Policy.new(500, 100, max_throttle: 0, may_shorten: false)
  rounds: List<(Size, Size, Bool)> = [
    (500, 101, false),
    (500, 100, true),
    (499, 100, false),
    (499, 100, true),
    (499, 101, false),
    (400, 101, false),
    (400, 100, true),
    (100, 100, true),  // This pause may be called off.
  ]

  for (left, working_set, skips) in rounds {
    expect policy.decide(left, working_set, is_interrupted: false) != :give_up
    expect policy.skips_state_page() == skips
  }
}

test "an interrupted round isn't throttled, and the next is judged against it" {
  expect decisions([1000, 9000, 7000], 200, 99, interrupted: [1])
    == [(:copy_again, 0), (:excuse, 0), (:copy_again, 0)]
}

test "an interrupted round doesn't give up, and starts the count of retries afresh" {
  made = decisions([500, 500, 500, 600, 600, 600, 600], 200, 0, interrupted: [3])
  expect made.map(step => step.0)
    == [:copy_again, :retry, :retry, :excuse, :retry, :retry, :give_up]
}

test "an interrupted round that leaves few enough pages is like any other" {
  expect decisions([100], 90, 99, interrupted: [0]) == [(:pause, 0)]
  expect decisions([100], 20, 99, interrupted: [0]) == [(:shorten, 0)]
}

test "after three excused rounds, in a row or not, an interrupted one can be throttled" {
  made = decisions([9000, 7000, 7000, 7000, 5000, 5000], each(100, 101), 99, [0, 2, 3, 4, 5])
  expect made.map(step => step.0)
    == [:excuse, :copy_again, :excuse, :excuse, :copy_again, :throttle]
}

test "at the highest throttle, a later interrupted round is excused only if its forecast fits" {
  (lefts, all): (List<Size>, List<Size>) = (List.filled(6, 500), [0, 1, 2, 3, 4, 5])
  expect decisions(lefts, 100, 0, interrupted: all).all(step => step.0 == :excuse)
  expect decisions(lefts, 101, 0, interrupted: all).map(step => step.0)
    == [:excuse, :excuse, :excuse, :retry, :retry, :give_up]
}

// Seventy gains of 1% halve a number, and each may take three rounds.
test "a hopeless guest's backlog halves within 210 rounds, or it's given up on" (gain: u16) {
  pages = 100_000 + Sim.below(sim.one_of([100_000, max_pages - 100_000]))
  (working_set, rounds_per_gain) = (101 + Sim.below(1000), 1 + Sim.below(3))
  var policy = Policy.new(pages, 100, max_throttle: 0, may_shorten: false), left = pages
  for round in 1..=210 {
    if round % rounds_per_gain == 0 { left = max(left - gain, working_set) }
    if policy.decide(left, working_set, is_interrupted: false) == :give_up { return }
  }

  expect 2 * left < pages
}
