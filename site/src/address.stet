// Names a pool, for people and in a link.
import ./deal { Level, PoolNumber }

pub data Address { level: Level, number: PoolNumber }

pub fn Address.title(self) -> Text { "{@level.title} #{@number}" }

// This is how a pool is written in a link, as in "reef-42".
pub fn Address.slug(self) -> Text { "{@level.name}-{@number}" }

pub fn Address.parse(slug: Str) -> Address? {
  (name, digits) = slug.cut('-')
  number = try (try digits).to_int()
  Address { level: try Level.from_name(name), number: try PoolNumber.of(number) }
}

test "a slug reads back as the pool that it names" (address: Address) {
  expect Address.parse(address.slug()) == address
}

test "a slug that names no pool is refused" {
  for slug in ["", "reef", "reef-", "reef-0", "reef-10000", "reef--4", "lagoon-4", "reef-4x"] {
    expect Address.parse(slug) is none
  }
}
