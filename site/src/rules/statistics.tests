test "t is as the printed tables have it" {
  (degrees, expected) = each(
    (1, "12.706"),
    (2, "4.303"),
    (3, "3.182"),
    (4, "2.776"),
    (7, "2.365"),
    (15, "2.131"),
    (30, "2.042"),
    (60, "2.000"),
    (95, "1.985"),
  )
  expect critical_t(Size(degrees)).to_fixed(3) == expected
}

// The area under Student's curve from 0 to `end`, before it's scaled, by thin strips.
fn area(degrees: F64, end: F64) -> F64 {
  // With t = tan(u), the strips can reach infinity.
  width = end / 20_000.0
  math.sum(List.filled_by(20_000, strip => {
    t = ((F64(strip) + 0.5) * width).tan()
    (1.0 + t * t / degrees).pow(-(degrees + 1.0) / 2.0) * (1.0 + t * t) * width
  }))
}

test "at every size of sample, t takes in 95% of the area under Student's curve" {
  for degrees in 1..96 {
    inside = area(F64(degrees), critical_t(degrees).atan())
    expect (inside / area(F64(degrees), math.pi / 2.0) - 0.95).abs() < 0.000_001
  }
}

expect estimate([]) == Estimate { count: 0 }
  and estimate([75.0]) == Estimate { count: 1, mean: 75.0 }

expect estimate([40.0, 40.0]).interval == Interval { low: 40.0, high: 40.0 }
