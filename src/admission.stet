// Decides whether `points` lists a circle or refuses it. No other module refuses a list.
import ./circle { Circle, Reason }
import ./crowding
import ./footprint
import ./plan { Plan }
import ./product { Power }

// A longer list could never be finished.
const max_points = 1 << 48

// No list may take more memory than this.
const max_bytes = 4e9

pub type Refusal = no_points(Reason) | too_large

// What there is to list.
pub type Admitted =
  | center_alone
  // This many spokes end on the grid. The factors are the primes of a spoke's squared length.
  | spokes(count: Int, factors: List<Power>, plan: Plan)

// A circle with no points is never called too large. Otherwise the quicker tests come first, so
// that a refusal doesn't wait for the work that it's there to prevent.
pub fn admit(circle: Circle) -> Admitted {
  claim if succeeds {
    match result {
      :center_alone => circle.spokes is :zero_length
      :spokes(count, factors, _) => circle.spokes == :factored(factors)
        and count == circle.point_count().value()
        and 0 < count <= max_points
    }
  }

  // It says that there are no points just if the radius or the count shows that, and says why.
  claim (fails Refusal.no_points(_))
    == (circle.spokes is :ruled_out(_)
      or any Circle.point_count(_) returned count { count.is_zero() })
  claim if fails Refusal.no_points(reason) {
    circle.point_count().is_zero() and reason == circle.why_empty()
  }

  offset = circle.center.offset
  factors = match circle.spokes {
    :ruled_out(reason) => fail Refusal.no_points(reason)
    :zero_length => return :center_alone
    :factored(primes) => primes
  }

  // Around a whole center, the exact count is as quick as this bound.
  if not offset.is_whole() and crowding.least_count(factors, offset) > F64(max_points) {
    fail Refusal.too_large
  }

  predicted = circle.point_count()
  if predicted.is_zero() { fail Refusal.no_points(circle.why_empty()) }
  count = predicted.to_integer().to_int() else fail Refusal.too_large
  if count > max_points { fail Refusal.too_large }

  // Planning takes a step for each piece of each prime, so those have to fit first.
  room = max_bytes - footprint.of_factors(factors, offset.scale)
  if room < 0.0 { fail Refusal.too_large }

  plan = Plan.of(factors, offset)
  if plan.bytes > room { fail Refusal.too_large }
  :spokes(count, factors, plan)
}
