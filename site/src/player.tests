// Things that a player does, for the page tests.
import test_tabs { BrowserTab, css }
import ./rules/postcard { Postcard }
import ./rules/rig { Rig }
import ./rules/walls { Level }

pub fn sleep_until_dawn(tab: BrowserTab) {
  tab.click("Sleep on it")
  tab.click("Skip to dawn")
}

pub fn tie(tab: BrowserTab, from: Str, to: Str) {
  tab.press_in("Tie {from}", "enter")
  tab.press_in("Tie {to}", "enter")
}

pub fn go_to_night(tab: BrowserTab, number: Int) {
  tab.click(css("[role=tab]:nth-child({number})"))
}

pub fn use_solution(tab: BrowserTab) {
  tab.click("Need a hint?")
  tab.click("Show me a rig that holds")
}

// Makes the guidebook's rig the player's own, by letting out a strap and taking it in again.
pub fn adopt_solution(tab: BrowserTab) {
  use_solution(tab)
  tab.click(css(".straps li:first-child .strap-row"))
  tab.click("Lengthen")
  tab.click("Shorten")
}

pub fn link_to(level: Level, take rig: Rig) -> Text { "/?rig={Postcard { level, rig }.code()}" }
