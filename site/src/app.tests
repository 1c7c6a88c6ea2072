import test_tabs { css, open_tab }

with test_tabs

test "the first pool shows each crab by rank, in its own shell" {
  tab = open_tab("/")
  expect tab.texts(css(".crab .name")) == ["1. Mabel", "2. Otto", "3. Juno", "4. Bruno", "5. Pip"]
  expect tab.texts(css(".crab .home"))
    == ["2 heavy slit", "6 medium slit", "5 medium slit", "3 light round", "1 light round"]
  expect tab.count(css(".prop")) == 5
}
