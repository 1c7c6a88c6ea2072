// What a crab wants from a shell, and what it does when one falls vacant.
import ./secret { Secret }
import ./shell { Shape, Shell }

// A crab can't live in a shell that's more sizes than this from its own, and won't inspect one.
pub const reach = 2

// This is worse than any shell within reach, which is at most two steps off on each scale.
const unlivable = 7

// Most crabs have an ideal shape, which is their secret. The shy crab wants nothing while it's
// hiding, and afterward it wants one particular shell.
pub type Wish = ideal(Secret<Shape>) | hiding | one_shell(id: Int)

// A crab's shell is a plain field, so it can't have none, or two.
pub data Crab { wish: Wish, home: Shell }

pub type Grumble = too_heavy | too_light | too_wide | too_narrow | too_roomy | too_tight | no_better

pub type Reaction = stays_away | declines(Grumble) | wants

pub fn is_within_reach(ideal: Shape, shape: Shape) -> Bool {
  claim result == (ideal.size - 2 <= shape.size <= ideal.size + 2)

  ideal.size_gap(shape) <= reach
}

// How badly a shell would suit this crab. Zero is perfect.
pub fn Crab.misfit(self, shell: Shell) -> Int {
  claim 0 <= result <= unlivable

  match @wish {
    :ideal(ideal) if is_within_reach(ideal.open(), shell.shape) =>
      ideal.open().steps_to(shell.shape)
    :ideal(_) => unlivable
    :hiding => 0
    :one_shell(id) => if shell.id == id { 0 } else { 1 }
  }
}

// Whether the crab strictly prefers this shell to its home.
pub fn Crab.prefers(self, shell: Shell) -> Bool {
  // Nobody gives up a home for one just like it, or for one that it can't live in.
  claim if @wish is :ideal(ideal) and result {
    shell.shape != @home.shape and is_within_reach(ideal.open(), shell.shape)
  }

  // Of the shells that it can live in, it prefers just those that are fewer steps from its ideal.
  claim if @wish is :ideal(secret) and is_within_reach(secret.open(), shell.shape) {
    ideal = secret.open()
    result
      == (not is_within_reach(ideal, @home.shape)
        or ideal.steps_to(shell.shape) < ideal.steps_to(@home.shape))
  }

  claim if @wish is :hiding { not result }
  claim if @wish is :one_shell(id) { result == (shell.id == id and @home.id != id) }

  @misfit(shell) < @misfit(@home)
}

// What the player sees this crab do about a vacant shell.
pub fn Crab.reaction(self, shell: Shell) -> Reaction {
  claim (result == :wants) == @prefers(shell)
  claim if @wish is :ideal(ideal) {
    (result == :stays_away) == (not is_within_reach(ideal.open(), shell.shape))
  }

  claim if result is :declines(said) {
    @wish is :ideal(ideal) and said == grumble(ideal.open(), @home.shape, shell.shape)
  }

  if @prefers(shell) { return :wants }
  :ideal(ideal) = @wish else return :stays_away
  if not is_within_reach(ideal.open(), shell.shape) { return :stays_away }
  :declines(grumble(ideal.open(), @home.shape, shell.shape))
}

// What an imagined crab would do. It's given no real crab, so it can give no secret away.
pub fn imagined_reaction(ideal: Shape, home: Shape, offered: Shape) -> Reaction {
  imagined = Crab { wish: :ideal(Secret(ideal)), home: Shell { id: 0, shape: home } }
  imagined.reaction(Shell { id: 1, shape: offered })
}

// Names the first thing that's worse about the offered shell than about the crab's home.
fn grumble(ideal: Shape, home: Shape, offered: Shape) -> Grumble {
  // A crab never lies.
  claim match result {
    :too_heavy => Int(offered.weight) > Int(ideal.weight)
    :too_light => Int(offered.weight) < Int(ideal.weight)
    :too_wide => Int(offered.opening) > Int(ideal.opening)
    :too_narrow => Int(offered.opening) < Int(ideal.opening)
    :too_roomy => offered.size > ideal.size
    :too_tight => offered.size < ideal.size
    :no_better => ideal.steps_to(offered) <= ideal.steps_to(home)
  }

  // It names the first thing that's worse: weight, then opening, then size.
  spec is_weight_worse = ideal.weight_gap(offered) > ideal.weight_gap(home)
  spec is_opening_worse = ideal.opening_gap(offered) > ideal.opening_gap(home)
  spec is_size_worse = ideal.size_gap(offered) > ideal.size_gap(home)
  claim match result {
    :too_heavy | :too_light => is_weight_worse
    :too_wide | :too_narrow => is_opening_worse and not is_weight_worse
    :too_roomy | :too_tight => is_size_worse and not (is_weight_worse or is_opening_worse)
    :no_better => not (is_weight_worse or is_opening_worse or is_size_worse)
  }

  if ideal.weight_gap(offered) > ideal.weight_gap(home) {
    if Int(offered.weight) > Int(ideal.weight) { :too_heavy } else { :too_light }
  } else if ideal.opening_gap(offered) > ideal.opening_gap(home) {
    if Int(offered.opening) > Int(ideal.opening) { :too_wide } else { :too_narrow }
  } else if ideal.size_gap(offered) > ideal.size_gap(home) {
    if offered.size > ideal.size { :too_roomy } else { :too_tight }
  } else {
    :no_better
  }
}
