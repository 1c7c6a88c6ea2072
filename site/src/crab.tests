import ./helpers { crab_with, shape }

// This crab's home is two steps from its ideal.
fn reaction_to(label: Str) -> Reaction {
  crab_with("5 medium oval", "6 medium round").reaction(Shell { id: 1, shape: shape(label) })
}

test "a crab wants a shell only if it's fewer steps from its ideal than its home" {
  expect reaction_to("5 medium oval") == :wants
  expect reaction_to("5 heavy oval") == :wants
  expect reaction_to("4 medium slit") == :declines(:no_better)
  expect reaction_to("6 medium round") == :declines(:no_better)
}

test "a crab inspects only the shells within two sizes of its own" {
  expect reaction_to("2 medium oval") == :stays_away
  expect reaction_to("3 medium oval") == :declines(:too_tight)
  expect reaction_to("7 medium oval") == :declines(:too_roomy)
  expect reaction_to("8 medium oval") == :stays_away
}

test "a shell that's out of reach isn't wanted, even if it's fewer steps off than home" {
  miserable = crab_with("5 light slit", "7 heavy round")
  expect not miserable.prefers(Shell { id: 1, shape: shape("8 light slit") })
}

test "a crab grumbles about weight first, then the opening, and then size" {
  fussy = crab_with("5 medium oval", "5 medium oval")
  grumbles = [
    "7 heavy round", "7 light round", "7 medium round", "7 medium slit", "7 medium oval",
  ].map(label => fussy.reaction(Shell { id: 1, shape: shape(label) }))
  expect grumbles == [
    :declines(:too_heavy), :declines(:too_light), :declines(:too_wide), :declines(:too_narrow),
    :declines(:too_roomy),
  ]
}

test "the shy crab comes out for one shell, and not for another of the same shape" {
  home = Shell { id: 0, shape: shape("1 light round") }
  (wanted, twin) = (Shell { id: 3, shape: home.shape }, Shell { id: 4, shape: home.shape })
  expect Crab { wish: :hiding, home }.reaction(wanted) == :stays_away
  expect Crab { wish: :one_shell(3), home }.reaction(wanted) == :wants
  expect Crab { wish: :one_shell(3), home }.reaction(twin) == :stays_away
}
