import ./design { most_cheeses, most_days }

test "the fullest design that the limits allow has a name for every wheel" {
  wheels = most_cheeses * most_days + 1
  expect Set.of(List.filled_by(wheels, number => Text(wheel_name(number)))).size == wheels
}
