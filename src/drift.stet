// How far a number may move from its value in the tested model.
import json { Json }
import ./names { Name }

// Wide enough for the difference of any two Amounts.
pub type Number = Decimal(6)

// At most 15 digits, so that a client which reads JSON numbers as floats doesn't lose any.
pub type Amount = Number where -1_000_000_000 < it < 1_000_000_000
pub type Limit = Number where 0 <= it < 1_000_000_000

// A limit is in the feature's own unit, or is a percentage of the tested model's value.
pub type LimitKind = absolute | percent

pub data Tolerance is Json { feature: Name, limit: Limit, kind: LimitKind }

// A feature that has a value in neither model hasn't changed. If only one has a value, the drift
// can't be measured, and so it isn't tolerable.
pub spec fn is_tolerable(tolerance: Tolerance, tested: Amount?, value: Amount?) -> Bool {
  from = tested else return value is none
  to = value else return false
  match tolerance.kind {
    :absolute =>
      from.units - tolerance.limit.units <= to.units <= from.units + tolerance.limit.units
    :percent =>
      (to.units - from.units).abs() * 100 * 1_000_000 <= from.units.abs() * tolerance.limit.units
  }
}

const hundred_percent: Number = 100

pub fn Tolerance.allows(self, tested: Amount?, value: Amount?) -> Bool {
  claim result == is_tolerable(self, tested, value)
  claim never panics

  // A value that hasn't moved never costs a retest, and a limit of zero lets nothing else through.
  claim if tested == value { result }
  claim if result and @limit == 0 { tested == value }

  from = tested else return value is none
  to = value else return false
  distance = between(from, to).abs()
  match @kind {
    :absolute => distance <= @limit
    // Both sides are multiplied out, because a division would round.
    :percent =>
      i128(distance.units) * hundred_percent.units <= i128(from.units.abs()) * @limit.units
  }
}

pub fn between(tested: Amount, value: Amount) -> Number {
  claim tested.units + result.units == value.units

  value - tested
}
