// The crabs' names and colors, which go by rank and say nothing about their tastes.

pub table Character | title: Str | color: Literal {
  mabel             | "Mabel"    | "#e8543c"
  otto              | "Otto"     | "#8a63d2"
  juno              | "Juno"     | "#f2952c"
  bruno             | "Bruno"    | "#3b86d9"
  sage              | "Sage"     | "#4ea45c"
  coco              | "Coco"     | "#a9673f"
  finn              | "Finn"     | "#c9439a"
  pip               | "Pip"      | "#ff9fb0"
}

// Pip is the shy crab, however many others there are.
pub fn at(rank: Size, shy_rank: Size) -> Character {
  if rank == shy_rank { :pip } else { Character.all[rank] }
}
