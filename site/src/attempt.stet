// A try at the final task, which is one drop or two in a row.
import ./pool { Chain, Pool }
import ./shell { Shape }

pub type DropCount = Int where 1 <= it <= 2

// The shells to drop, in order.
pub data Plan { first: Shape, second: Shape? = none }

pub fn Plan.drop_count(self) -> DropCount {
  if @second is none { 1 } else { 2 }
}

pub fn Plan.label(self) -> Text {
  second = @second else return @first.label()
  "{@first.label()} and then {second.label()}"
}

// The chains that those shells made.
pub type Attempt { pub readonly first: Chain, pub readonly second: Chain? }
  // The second drop lands in the pool that the first left.
  claim if @second is some(second) { second.starts_in(@first.after) }

pub fn Attempt.new(pool: Pool, plan: Plan) -> Attempt {
  claim result.first.starts_in(pool) and result.plan() == plan

  first = pool.offer(plan.first)
  second = plan.second.map(shape => first.after.offer(shape))
  Attempt { first, second }
}

pub fn Attempt.drop_second(edit self, shape: Shape) {
  claim @first == old @first and @second == @first.after.offer(shape)

  @second = @first.after.offer(shape)
}

pub fn Attempt.plan(self) -> Plan {
  Plan { first: @first.dropped().shape, second: @second?.dropped().shape }
}

pub fn Attempt.drop_count(self) -> DropCount {
  if @second is none { 1 } else { 2 }
}

pub fn Attempt.chains(self) -> List<Chain> {
  if @second is some(second) { [@first, second] } else { [@first] }
}

pub fn Attempt.latest(self) -> read Chain {
  if @second is some(second) { second } else { @first }
}

// The pool that the latest drop left.
pub fn Attempt.after(self) -> read Pool { @latest().after }

pub fn Attempt.move_count(self) -> Int {
  claim result == @chains().sum(chain => Int(chain.movers().size))

  Int(@first.move_count()) + (@second?.move_count() else 0)
}
