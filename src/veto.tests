import ./markers { exchanges_of, point, swap_of, swapped }
import ./swap_span
import ./geometry

// Label 0 is calibrated against the labels 1 and 2, at these distances.
fn fork(to_first: geometry.Length, to_second: geometry.Length) -> Skeleton {
  Skeleton(3, [Link { a: 0, b: 1, length: to_first }, Link { a: 0, b: 2, length: to_second }], 20)
}

// Judges a guess that the labels 1 and 2 should be exchanged around the frame `at`.
fn veto_at(body: Skeleton, frames: [Frame], at: Size) -> Veto? {
  seed = swap_span.extend(body, frames, at, exchanges_of([(1, 2)]))
  against_guess(body, frames, body.links_from(0)[0], swap_chain.grow(body, frames, seed))
}

// An elbow, and the two sides of its wrist, which are 250 and 225 mm from it.
fn wrist() -> List<Frame> {
  List.filled(200, [point(0, 0), point(-70, 240), point(63, 216)])
}

// Label 1 begins 400 mm from label 0, and moves by `step` in each of 50 frames. Label 2 is hidden.
fn drifting(step: Int) -> List<Frame> {
  List.filled_by(200, t => [point(0, 0), point(0, 400 + step * (t - 20).clamp(0, 50)), none])
}

test "a guess that undoes a mistake has no veto, and one that makes a mistake gains nothing" {
  frames = swapped(wrist(), 50, 60, [(1, 2)])
  expect veto_at(fork(250, 225), frames, 55) is none
  expect veto_at(fork(250, 225), wrist(), 55) == :costs_more_than_it_gains
}

test "a marker that drifts to where a hidden one would fit is bent, or else has fallen off" {
  expect veto_at(fork(400, 350), drifting(-1), 100) == :may_be_a_bend
  expect veto_at(fork(400, 900), drifting(10), 100) == :may_be_a_stray
}

test "a slim lead next to a short mistake would spread it to both sides" {
  frames = swapped(wrist(), 50, 60, [(1, 2)])
  expect veto_at(fork(229, 235), frames, 100) == :spreads_a_mistake(swap_of(0, 200, [(1, 2)]))
}

test "a swap for a whole take needs a reduction of more than a tolerance a frame" {
  whole = swap_of(0, 200, [(1, 2)])
  expect against_making(fork(229, 235), wrist(), whole, 0) == :no_reduction
  expect against_making(fork(229, 235), wrist(), whole, 200 * 20_000) == :slim_lead
  expect against_making(fork(229, 235), wrist(), whole, 200 * 20_000 + 1) is none
}
