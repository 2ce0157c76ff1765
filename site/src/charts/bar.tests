import ../rules/helpers { budget_of }

test "the shares make a whole, and those that add fill the bar" (a: u8, b: u8, r: i8) {
  measured = [(2.0, F64(a)), (3.0, F64(b)), (5.0, 1.0)]
  found = sources(budget_of("a b / c", measured, linked: [(0, 1, F64(r) / 128.0)]))
  expect found.sum(source => source.share).is_near(1.0, 1e-9)
  expect found.filter(source => source.share > 0.0).sum(source => source.width).is_near(1.0, 1e-9)
}
