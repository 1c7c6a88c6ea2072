import ./crab { Crab }
import ./shell { Opening, Shape, Shell, Weight }

// Reads a shape as the page writes it, such as "5 light oval".
pub fn shape(label: Str) -> Shape {
  shell.all_shapes.first_where(each => each.label() == label) else panic("no shape is {label}")
}

pub fn crab_with(ideal: Str, home: Str, id: Int = 0) -> Crab {
  Crab { wish: :ideal(shape(ideal)), home: Shell { id, shape: shape(home) } }
}
