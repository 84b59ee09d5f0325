test "a gap of exactly the tolerance is within it, and one byte more isn't" {
  (tenths, tolerance) = each((1, 0.1), (7, 0.7), (20, 2.0), (23, 2.3), (333, 33.3))
  (unit, other_unit) = each((1, 1), (4096, 7), (1 << 50, 3), (1 << 50, 1 << 50))
  for load in 0..1000 {
    emptier = Share { load: load * other_unit, allowance: 1000 * other_unit }
    fuller = Share { load: (load + tenths) * unit, allowance: 1000 * unit }
    expect fuller.points_above(emptier) == tolerance
    expect Share { ..fuller, load: fuller.load + 1 }.points_above(emptier) > tolerance
    expect fuller.exceeds(emptier) and not emptier.exceeds(fuller)
  }
}
