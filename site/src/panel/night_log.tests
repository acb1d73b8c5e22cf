import test_tabs { css, open_tab }

with test_tabs

test "the log keeps up with the clock, and a time in it replays that moment" {
  tab = open_tab("/")
  tab.click("Sleep on it")
  tab.type("Time of night", "1079")
  expect tab.texts(css(".log li")).last() == "00:40 Bo makes tea on the right"
  tab.type("Time of night", "1080")
  expect tab.texts(css(".log li")).last() == "02:30 Weak bolt B lets go"
  tab.click(css(".log button", text: "23:30"))
  expect tab.texts(css(".clock")) == ["23:22"] and tab.is_visible("Pause")
}
