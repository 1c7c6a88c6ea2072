import ./helpers { graft_crabs, homes, ladder, leftover_of, pool_of, shape }
import ./vacancy { graft_vacancy }

test "each crab inherits the shell of the one before it" {
  chain = ladder().offer(shape("8 heavy round"))
  expect chain.movers() == [0, 1, 2] and chain.move_count() == 3
  expect homes(chain.after) == ["8 heavy round", "6 medium round", "3 light oval", "1 light round"]
  expect leftover_of(chain).shape == shape("1 heavy slit")
  expect chain.left_by(0) is none and chain.left_by(2) == 1
}

test "a shell that nobody wants changes nothing" {
  chain = ladder().offer(shape("9 light slit"))
  expect chain.move_count() == 0 and leftover_of(chain) == chain.dropped()
  expect homes(chain.after) == homes(ladder())
}

test "rank decides a contested shell, even if the lower crab needs it more" {
  pool = pool_of([("5 light oval", "7 light oval"), ("4 light oval", "2 heavy slit")])
  expect pool.offer(shape("4 light oval")).movers() == [0]
}

test "a crab can move twice in one chain, and give up the dropped shell" {
  pool = pool_of([("5 light oval", "7 heavy oval"), ("7 heavy oval", "5 light oval")])
  chain = pool.offer(shape("4 light oval"))
  expect chain.movers() == [0, 1, 0]
  expect leftover_of(chain) == chain.dropped()
}

test "a swap changes what the same drop does next" {
  first = ladder().offer(shape("8 heavy round"))
  expect first.after.offer(shape("8 heavy round")).move_count() == 0
}

// The brief's rule, on bare numbers, sharing nothing with the code but the shapes' fields.
fn model_misfit(ideal: Shape, offered: Shape) -> Int {
  sizes = max(ideal.size, offered.size) - min(ideal.size, offered.size)
  weights = (Int(ideal.weight) - Int(offered.weight)).abs()
  openings = (Int(ideal.opening) - Int(offered.opening)).abs()
  if sizes > 2 { 1000 } else { sizes + weights + openings }
}

fn model_drop(edit residents: List<Resident>, dropped: Shape) {
  var vacant = dropped, rank = 0
  while rank < residents.size {
    edit resident = residents[rank]
    if model_misfit(resident.ideal, vacant) < model_misfit(resident.ideal, resident.home) {
      vacant = replace(edit resident.home, vacant)
      rank = 0
    } else {
      rank += 1
    }
  }
}

test "a run of drops ends as a plain model says" (residents: List<Resident>, drops: List<Shape>) {
  var pool = Pool(residents), model = residents
  for dropped in drops {
    pool = pool.offer(dropped).after
    model_drop(edit model, dropped)
    expect homes(pool) == model.map(resident => resident.home.label()) + ["1 light round"]
  }
}

pub fn graft_pool(pool: Pool, twin: Pool) -> Pool {
  Pool { ..pool, crabs: graft_crabs(pool.crabs, twin.crabs) }
}

pub fn graft_chain(chain: Chain, twin: Chain) -> Chain {
  vacancies = List.filled_by(chain.vacancies.size, step => {
    graft_vacancy(chain.vacancies[step], twin.vacancies[step])
  })

  Chain { ..chain, vacancies, after: graft_pool(chain.after, twin.after) }
}

pub fn graft_chains(chains: [Chain], twins: [Chain]) -> List<Chain> {
  List.filled_by(chains.size, turn => graft_chain(chains[turn], twins[turn]))
}
