import ./harmony { all_keys }

// The x and then the y of each of a path's corners.
fn numbers_in(path: Str) -> List<F64> {
  path
    .replace("M", "")
    .replace("Z", "")
    .replace("L", " ")
    .words()
    .list()
    .map(word => word.to_float() else panic("not a number"))
}

// The shoelace formula.
fn area(path: Str) -> F64 {
  numbers = numbers_in(path)
  var twice = 0.0
  for i in 0..numbers.size by 2 {
    next = (i + 2) % numbers.size
    twice += numbers[i] * numbers[next + 1] - numbers[next] * numbers[i + 1]
  }

  twice.abs() / 2.0
}

test "the seven shards add up to the pot" {
  expect shapes.size == 7
  expect (shapes.sum(it => area(it.outline)) - area(silhouette)).abs() < 0.01
}

test "a V in a pot's handle lies outside the wall, so it hides no other piece" {
  for key in all_keys.filter(it => it.mode == :minor) {
    transform = setting(key.dominant()) else panic("it has no setting")
    [to_x, to_y, scale, back_x, back_y] = numbers_in(
      transform.replace("translate(", "").replace("scale(", "").replace(")", "")
    ) else panic("it has other parts")
    corners = numbers_in(shape_of(key.dominant().chord()).outline)
    for i in 0..corners.size by 2 {
      (x, y) = (to_x + scale * (corners[i] + back_x), to_y + scale * (corners[i + 1] + back_y))
      expect x > radius_at(y.ceil().to_int_clamped(top, bottom))
    }
  }
}
