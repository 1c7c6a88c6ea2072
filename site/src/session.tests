// These saves are written out as a browser holds them, so that a later version still has to open
// each as the same game. They run the page's JavaScript, where deal.tests runs native code.
import test_tabs { css }
import ./player { homes_shown }
import ./setup { open_text }

with test_tabs

const cove_save = `{"level":"cove","number":77,"shows_hints":false,"moves":[`
  + `{"drop":{"size":1,"weight":"light","opening":"slit"}},`
  + `{"drop":{"size":9,"weight":"heavy","opening":"round"}},`
  + `{"drop":{"size":2,"weight":"heavy","opening":"oval"}},`
  + `{"drop":{"size":8,"weight":"light","opening":"oval"}},`
  + `{"drop":{"size":4,"weight":"medium","opening":"round"}},`
  + `{"drop":{"size":6,"weight":"heavy","opening":"slit"}},`
  + `"call_shy_crab"],`
  + `"notes":[{"size":7,"weight":"medium","opening":"oval"},{"size":3},{},{},{},{}]}`

test "a game that was saved at the task opens at the same task" {
  tab = open_text(cove_save)
  expect homes_shown(tab) == [
    "7 heavy slit", "8 light round", "6 light slit", "4 medium round", "9 heavy round",
    "9 light slit", "1 light round",
  ]
  expect tab.count(css(".diary article")) == 6 and tab.is_visible("3 tries left")
  expect tab.is_visible("Pip wants Sage’s shell")
  expect tab.is_visible("For a star, do it in a chain of 3 moves, counting Pip’s.")
  expect tab.is_checked("Mabel: oval") and tab.is_checked("Otto: size 3")
  expect tab.count(css(".notebook input:checked")) == 4
}

const reef_save = `{"level":"reef","number":9999,"shows_hints":true,"moves":[`
  + `{"drop":{"size":1,"weight":"light","opening":"slit"}},`
  + `{"drop":{"size":9,"weight":"heavy","opening":"round"}},`
  + `{"drop":{"size":2,"weight":"heavy","opening":"oval"}},`
  + `{"drop":{"size":8,"weight":"light","opening":"oval"}},`
  + `{"drop":{"size":4,"weight":"medium","opening":"round"}},`
  + `"call_shy_crab",`
  + `{"drop":{"size":9,"weight":"light","opening":"slit"}},`
  + `{"drop":{"size":1,"weight":"light","opening":"oval"}}],`
  + `"notes":[{"size":2,"weight":"light","opening":"oval"},{},{},{},{},{},{}]}`

test "a game that was saved as won opens with the same result" {
  tab = open_text(reef_save)
  expect tab.texts(css(".outcome li"))
    == ["1 of 7 notes right", "Rehoused on try 2 of 3", "3 moves, the longest chain there was"]
  expect tab.texts(css(".truth b")) == [
    "2 light oval", "4 medium oval", "1 light oval", "9 medium round", "4 heavy round",
    "3 light slit", "6 light oval",
  ]
}

const storm_save = `{"level":"shallows","number":1,"shows_hints":true,"moves":[`
  + `{"drop":{"size":5,"weight":"medium","opening":"oval"}},`
  + `"wait_for_storm",`
  + `{"drop":{"size":4,"weight":"heavy","opening":"oval"}}],`
  + `"notes":[{},{},{},{}]}`

test "a game that was saved between a storm's drops opens there" {
  tab = open_text(storm_save)
  expect tab.is_visible("Try 1 of 3: the second drop is next.")
  expect homes_shown(tab)[3] == "2 heavy slit" and tab.is_visible("Pip wants Bruno’s shell")
}
