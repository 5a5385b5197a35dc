import ./samples { sketch }

test "only the grouping by screens passes, whatever its labels" {
  // Modules b and c have the same users, and d and e have none.
  app = sketch("a:1 b:1 c:1 d:1 e:1", "!one:a,c,b !two:b,c")
  labels: List<Size> = [each(0..3), each(0..3), each(0..3), each(0..3), each(0..3)]
  [a, b, c, d, e] = labels else panic("there are five")
  expect is_grouped_by_users(Plan.new(app, labels))
    == (b == c and d == e and a != b and a != d and b != d)
}
