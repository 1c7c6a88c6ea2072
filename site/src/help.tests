import test_tabs { css, open_tab, role }
import ./player { shells_drawn }

test "the help explains the rules with an example, and closes again" with test_tabs {
  tab = open_tab("/")
  tab.click("How to play")
  expect tab.texts(css(".offer small")) == ["1 step off", "2 steps off", "3 steps off"]
  expect tab.texts(css(".offer b")) == ["I want it!", "Too heavy", "Stayed away"]
  expect shells_drawn(tab, ".offer") == ["5 light round", "5 heavy oval", "8 light oval"]
  expect tab.has_text(role(:dialog), "This is the harder ending. The storm puts every crab back")
  tab.click("Got it")
  expect tab.count(role(:dialog)) == 0
}
