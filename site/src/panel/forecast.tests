import test_tabs { css, open_tab }

with test_tabs

test "the forecast announces the weak bolt" {
  expect open_tab("/").texts(css(".forecast li")) == [
    "22:40 Ada rolls to the far left",
    "23:30 A gust swings the luggage",
    "00:40 Bo makes tea on the right",
    "02:30 The weak bolt lets go",
    "04:20 Bo rolls to the far right",
  ]
}
