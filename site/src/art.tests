import test_tabs { css, open_tab }

with test_tabs

test "each shell is drawn with its own size, weight and opening" {
  tab = open_tab("/")
  weights = ["light", "medium", "heavy"].map(name => tab.count(css(".prop .weight-{name}")))
  expect weights == [2, 2, 1]
  expect tab.count(css(`.prop .weight-light .mouth[rx="20"]`)) == 2
  expect tab.count(css(`.prop .mouth[rx="4"]`)) == 3

  widths = List.filled_by(9, index => {
    tab.type("Size", "{index + 1}")
    tab.bounding_box(css(".preview .shell-art")).width
  })

  for index in 1..9 { expect widths[index] > widths[index - 1] }
}
