// A mean, and how well it's known.
import math

pub data Interval { low: F64, high: F64 }

// The mean needs one value. The sample standard deviation and the 95% interval need two.
pub data Estimate {
  count: Size,
  mean: F64? = none,
  deviation: F64? = none,
  interval: Interval? = none,
}

pub fn estimate(values: [F64]) -> Estimate {
  count = values.size
  if count == 0 { return Estimate { count } }
  mean = math.sum(values) / F64(count)
  if count == 1 { return Estimate { count, mean } }

  deviation =
    (math.sum_of(values, value => (value - mean) * (value - mean)) / F64(count - 1)).sqrt()
  margin = critical_t(count - 1) * deviation / F64(count).sqrt()
  Estimate {
    count,
    mean,
    deviation,
    interval: Interval { low: mean - margin, high: mean + margin },
  }
}

// The t that has 95% of Student's distribution between -t and t, found by halving.
fn critical_t(degrees: Size) -> F64 {
  var low = 0.0, high = math.pi / 2.0
  for _ in 0..60 {
    middle = (low + high) / 2.0
    if chance_within(middle, degrees) < 0.95 { low = middle } else { high = middle }
  }

  F64(degrees).sqrt() * low.tan()
}

// The chance of falling between -t and t, where t is sqrt(degrees) * tan(angle). These are the
// finite series 26.7.3 and 26.7.4 of Abramowitz and Stegun.
fn chance_within(angle: F64, degrees: Size) -> F64 {
  (cosine, is_odd) = (angle.cos(), degrees % 2 == 1)
  var series = 0.0, term = if is_odd { cosine } else { 1.0 }
  for power in degrees % 2..degrees - 1 by 2 {
    series += term
    term *= cosine * cosine * F64(power + 1) / F64(power + 2)
  }

  if is_odd { (angle + angle.sin() * series) * 2.0 / math.pi } else { angle.sin() * series }
}
