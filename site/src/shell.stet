// What a shell is, and how far apart two shells are.
import json { Json }

pub const largest_size = 9

pub type ShellSize = Int where 1 <= it <= largest_size

// Weights and openings are scales, so the order of their cases matters.
pub type Weight = light | medium | heavy
pub type Opening = slit | oval | round

pub data Shape { size: ShellSize, weight: Weight, opening: Opening }

pub Weight is Json
pub Opening is Json
pub Shape is Json

// Two shells may have the same shape, but never the same id.
pub data Shell { id: Int, shape: Shape }

// Every shell that the player can make.
pub const all_shapes: List<Shape> = list_shapes()

fn list_shapes() -> List<Shape> {
  var shapes = List<Shape>()
  for size in 1..=largest_size {
    for weight in Weight.all {
      for opening in Opening.all { shapes.push(Shape { size, weight, opening }) }
    }
  }

  shapes
}

// A search of `all_shapes` misses nothing.
pub proof fn is_listed(shape: Shape) {
  claim all_shapes.has(shape)

  prove all_shapes[(shape.size - 1) * 9 + Int(shape.weight) * 3 + Int(shape.opening)] == shape
}

pub fn Shape.size_gap(self, other: Shape) -> Int {
  claim result == max(@size, other.size) - min(@size, other.size)

  (Int(@size) - other.size).abs()
}

pub fn Shape.weight_gap(self, other: Shape) -> Int {
  claim result == steps_along(@weight, other.weight, middle: Weight.medium)

  (Int(@weight) - Int(other.weight)).abs()
}

pub fn Shape.opening_gap(self, other: Shape) -> Int {
  claim result == steps_along(@opening, other.opening, middle: Opening.oval)

  (Int(@opening) - Int(other.opening)).abs()
}

// On a scale of three, the middle is one step from each end, and the ends are two apart.
spec fn steps_along<T: Equal>(a: T, b: T, middle: T) -> Int {
  if a == b { 0 } else if a == middle or b == middle { 1 } else { 2 }
}

// The number of single steps, along any of the three scales, that turn one shape into the other.
pub fn Shape.steps_to(self, other: Shape) -> Int {
  claim result >= 0
  claim result
    == max(@size, other.size)
      - min(@size, other.size)
      + steps_along(@weight, other.weight, middle: Weight.medium)
      + steps_along(@opening, other.opening, middle: Opening.oval)
  claim (result == 0) == (self == other)

  @size_gap(other) + @weight_gap(other) + @opening_gap(other)
}

pub fn Shape.label(self) -> Text { "{@size} {@weight.name} {@opening.name}" }
