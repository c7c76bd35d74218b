// The shoelace formula, over the corners of a path.
fn area(path: Str) -> F64 {
  numbers = path
    .replace("M", "")
    .replace("Z", "")
    .replace("L", " ")
    .words()
    .list()
    .map(word => word.to_float() else panic("not a number"))
  var twice = 0.0
  for i in 0..numbers.size by 2 {
    next = (i + 2) % numbers.size
    twice += numbers[i] * numbers[next + 1] - numbers[next] * numbers[i + 1]
  }

  twice.abs() / 2.0
}

test "the seven shards add up to the pot" {
  expect shapes.size == 7
  expect (shapes.sum(it => area(it.outline)) - area(silhouette)).abs() < 0.01
}
