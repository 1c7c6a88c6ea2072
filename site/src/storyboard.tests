import ./helpers { ladder, pool_of, shape }

fn captions(chain: Chain) -> List<Text> { frames(chain).map(frame => caption(chain, frame)) }

test "a contested shell is told from landing to leftover" {
  pool = pool_of([
    ("6 heavy slit", "6 heavy oval"),
    ("5 light oval", "7 light round"),
    ("4 light oval", "2 heavy slit"),
  ])

  expect captions(pool.offer(shape("4 light oval"))) == [
    "A new shell lands: 4 light oval.",
    "Mabel, Otto and Juno inspect the new shell.",
    "Otto wants it, and outranks Juno.",
    "Otto moves in, and leaves behind 7 light round.",
    "Mabel inspects Otto’s old shell.",
    "Nobody wants it, so the tide takes it.",
  ]
}

test "a shell may have one admirer, or no visitors at all" {
  told = captions(ladder().offer(shape("2 light oval")))
  expect told[2] == "Only Juno wants it."
  expect told[4] == "Nobody comes to look at Juno’s old shell."
}

test "each grumble has its own words" {
  expect crab.Grumble.all.map(grumble => words_for(:declines(grumble))) == [
    "Too heavy", "Too light", "Opening too wide", "Opening too narrow", "Too big", "Too small",
    "No better",
  ]
}
