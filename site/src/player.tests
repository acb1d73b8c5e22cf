// Things that a player does, for the page tests. The mouse and the fingers are in pointers.tests.
import test_tabs { BrowserTab, css, open_blank_tab, open_tab, role }
import ./rules/postcard { Postcard }
import ./rules/rig { Rig }
import ./rules/walls { Level }

pub fn sleep_until_dawn(tab: BrowserTab) {
  tab.click("Sleep on it")
  tab.click("Skip to dawn")
}

pub fn tie(tab: BrowserTab, from: Str, to: Str) {
  tab.press_in("Tie {from}", "enter")
  tab.press_in("Tie {to}", "enter")
}

pub fn select_strap(tab: BrowserTab, number: Int) {
  row = css(".strap-row[aria-expanded=false] .strap-chip", text: "{number}")
  if tab.count(row) == 1 { tab.click(row) }
}

pub fn move_end(tab: BrowserTab, number: Int, from: Str, to: Str) {
  select_strap(tab, number)
  tab.press_in("Move strap {number}'s end from {from}", "enter")
  tab.press_in("Tie {to}", "enter")
}

pub fn go_to_night(tab: BrowserTab, number: Int) {
  tab.click(css("[role=tab]:nth-child({number})"))
}

pub fn go_to_my_wall(tab: BrowserTab) { go_to_night(tab, 8) }

pub fn stars_on_tab(tab: BrowserTab, number: Int) -> Int {
  tab.count(css("[role=tab]:nth-child({number}) .earned"))
}

pub fn straps(tab: BrowserTab) -> List<Text> { tab.texts(css(".ends")) }

pub fn title(tab: BrowserTab) -> Text { tab.texts(css(".panel h2")).join("") }

// These earn three stars on My wall as it begins.
pub const four_straps: List<Text> = [
  "Bolt A to left end",
  "Weak bolt B to right end",
  "Middle to Snacks",
  "Nut C to right end",
]

pub fn tie_four_straps(tab: BrowserTab) {
  tie(tab, "bolt A", "left end")
  tie(tab, "weak bolt B", "right end")
  tie(tab, "middle", "Snacks")
  tie(tab, "nut C", "right end")
}

pub fn open_my_wall() -> BrowserTab {
  tab = open_tab("/")
  go_to_my_wall(tab)
  tab
}

// Wins My wall as it begins, and goes back to the rig.
pub fn open_won_wall() -> BrowserTab {
  tab = open_my_wall()
  tie_four_straps(tab)
  sleep_until_dawn(tab)
  tab.click("Change the rig")
  tab
}

pub fn enter(tab: BrowserTab, field: Str, text: Str) {
  tab.type(field, text)
  tab.press("tab")
}

// Opens the wall's form, from the rig or from a morning report.
pub fn change_the_wall(tab: BrowserTab) {
  if tab.is_visible("Change the rig") { tab.click("Change the rig") }
  tab.click("Change the wall")
}

pub fn add_event(tab: BrowserTab, entries: [(Str, Str)]) {
  tab.click("Add an event")
  save_event(tab, entries)
}

// Fills in these fields of the event's dialog, which is open, and presses Save.
pub fn save_event(tab: BrowserTab, entries: [(Str, Str)]) {
  for (field, text) in entries { tab.type(field, text) }
  tab.click("Save")
}

pub fn start_from(tab: BrowserTab, wall: Str) {
  tab.click("Start from")
  tab.click(role(:menuitem, wall))
}

// Presses Share, and gives the link without its site.
pub fn share(tab: BrowserTab) -> Text {
  tab.click("Share")
  (_, some(query)) = (tab.copied() else "").cut('?') else panic("no link was copied")
  "/?{query}"
}

pub fn use_solution(tab: BrowserTab) {
  tab.click("Need a hint?")
  tab.click("Show me a rig that holds")
}

// Makes the guidebook's rig the player's own, by letting out a strap and taking it in again.
pub fn adopt_solution(tab: BrowserTab) {
  use_solution(tab)
  tab.click(css(".straps li:first-child .strap-row"))
  tab.click("Lengthen")
  tab.click("Shorten")
}

pub fn link_to(level: Level, take rig: Rig) -> Text { "/?rig={Postcard { level, rig }.code()}" }

pub fn open_touch_screen(width: Int, height: Int) -> BrowserTab {
  tab = open_blank_tab()
  tab.add_touch_screen()
  tab.resize(width, height)
  tab.visit("/")
  tab
}

pub fn heading(tab: BrowserTab) -> Text { tab.texts(css(".rig-heading h3")).join("") }

pub fn lengths(tab: BrowserTab) -> List<Text> { tab.texts(css(".length")) }

// Leaves Night 1 with one strap of the player's own, and the guidebook's rig on show.
pub fn borrow_over_one_strap(tab: BrowserTab) {
  tab.click("Untie everything")
  tie(tab, "bolt A", "middle")
  use_solution(tab)
}
