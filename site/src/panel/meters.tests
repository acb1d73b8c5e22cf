import test_tabs { css, open_tab }
import ../player { select_strap, tie }

test "the meters show a backup taking over from the weak bolt" with test_tabs {
  tab = open_tab("/")
  tie(tab, "nut C", "right end")
  tab.type("Slack", "40")
  tab.click("Sleep on it")
  tab.click("Pause")
  expect tab.texts(css(".meters strong")) == ["0.92 kN", "0.96 kN", "0.30 kN", "slack"]
  expect tab.attribute(css(".meters li:first-child .bar span"), "style")?.contains("width: 36.")
    == true

  // By now the second strap holds only the bolt, and the right end bears 104 kg.
  tab.type("Time of night", "1900")
  expect tab.texts(css(".meters strong"))[1..] == ["0.01 kN", "0.30 kN", "1.01 kN"]
}

test "the meters are in the order of the straps' numbers, however those were tied" with test_tabs {
  tab = open_tab("/")
  select_strap(tab, 1)
  tab.click("Untie")
  tie(tab, "bolt A", "left end")
  tab.click("Sleep on it")
  expect tab.texts(css(".meters .strap-chip")) == ["1", "2", "3"]
}
