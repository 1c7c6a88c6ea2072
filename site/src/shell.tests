import ./helpers { shape }

test "every shape is listed once" (any_shape: Shape) {
  expect all_shapes.size == 81
  expect all_shapes.count(listed => listed == any_shape) == 1
}

test "steps add up over the three scales" {
  expect shape("5 light slit").steps_to(shape("3 heavy oval")) == 5
  expect shape("3 heavy oval").steps_to(shape("5 light slit")) == 5
  expect shape("1 medium round").steps_to(shape("1 medium slit")) == 2
}
