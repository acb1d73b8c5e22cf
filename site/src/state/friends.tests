// The ninth tab, and the links that open it.
import codec
import test_tabs { BrowserTab, css, open_tab }
import ../player {
  change_the_wall, enter, four_straps, go_to_my_wall, go_to_night, heading, open_won_wall,
  select_strap, share, sleep_until_dawn, stars_on_tab, straps, tie, tie_four_straps, title,
  use_solution,
}
import ../rules/dare { Invitation }
import ../rules/guidebook
import ../rules/rigged_wall { Change, RiggedWall }

with test_tabs

// A link to the first wall, changed so that its guidebook's rig still wins.
fn link_after(changes: [Change]) -> Text {
  var rigged = RiggedWall.copy_of(:slab, guidebook.solution(:slab))
  for change in changes { rigged = rigged.after(change) }
  dare = Dare.of(rigged.wall, rigged.rig) else panic("the wall can't be won")
  "/?wall={Invitation { dare }.code()}"
}

fn tea_link() -> Text { link_after([:title("Tea for Two")]) }

fn piano_link() -> Text {
  link_after([:title("My wall"), :name(0, "Piano"), :weight(0, 100), :rating(2, 1400)])
}

fn is_untouched(tab: BrowserTab) -> Bool { straps(tab).is_empty() and stars_on_tab(tab, 9) == 0 }

fn open_won_tea() -> BrowserTab {
  tab = open_tab(tea_link())
  tie_four_straps(tab)
  sleep_until_dawn(tab)
  tab
}

fn is_won_tea(tab: BrowserTab) -> Bool {
  title(tab) == "Tea for Two" and straps(tab) == four_straps and stars_on_tab(tab, 9) == 3
}

// The key and the text that the one friend's wall is saved with.
fn only_save(tab: BrowserTab) -> (Text, Text) {
  key = tab.stored_keys(:local).first_where(it => it.starts_with(prefix))
    else panic("it isn't saved")
  (copy key, tab.stored(:local, key) else "")
}

test "a shared wall opens untied in a ninth tab, where the setter's rig can be borrowed" {
  set_time_limit(120s)
  setter = open_won_wall()
  change_the_wall(setter)
  enter(setter, "Title", "Tea for Two")
  setter.click(css(".ends", text: "Nut C to right end"))
  setter.click("Untie")
  tab = open_tab(share(setter), browser: "friend")
  expect tab.has_text(css("[role=tab][aria-selected=true]"), "Friend's wall")
  expect title(tab) == "Tea for Two" and is_untouched(tab)
  expect not tab.is_visible("Change the wall") and not tab.is_visible("Start from")
  use_solution(tab)
  expect straps(tab) == four_straps and heading(tab) == "The guidebook's rig"
  sleep_until_dawn(tab)
  expect tab.count(css(".verdict .earned")) == 3 and tab.count(css(".nights .earned")) == 0
  expect tab.count(css(".panel .primary, .summit")) == 0
  go_to_my_wall(tab)
  expect title(tab) == "My wall" and straps(tab).is_empty()
}

fn open_shared_tea() -> BrowserTab {
  setter = open_won_wall()
  change_the_wall(setter)
  enter(setter, "Title", "Tea for Two")
  open_tab(share(setter), browser: "friend")
}

test "undoing a change to a borrowed rig on a friend's wall saves my own again" {
  set_time_limit(120s)
  tab = open_shared_tea()
  tie(tab, "bolt A", "middle")
  use_solution(tab)
  select_strap(tab, 1)
  tab.click("Lengthen")
  expect heading(tab) == "Your rig"
  tab.click("Undo")
  expect heading(tab) == "The guidebook's rig"
  tab.reload()
  expect heading(tab) == "Your rig" and straps(tab) == ["Bolt A to middle"]
}

test "a saved rig with more gear than a friend's wall has costs only that rig" {
  set_time_limit(120s)
  tab = open_shared_tea()
  tie_four_straps(tab)
  sleep_until_dawn(tab)
  (key, text) = only_save(tab)
  kit = `"rig":{"kit":{"anchors":3,"straps":`
  tab.store(:local, key, text.replace(kit + "5", kit + "8"))
  tab.reload()
  expect title(tab) == "Tea for Two" and stars_on_tab(tab, 9) == 3
  expect straps(tab).is_empty() and tab.is_visible("5 straps left")
  use_solution(tab)
  expect straps(tab) == four_straps
}

test "each friend's wall keeps my rig and stars, and is passed on with the rig on show" {
  set_time_limit(120s)
  tab = open_won_tea()
  passed_on = share(tab)
  tab.visit(piano_link())
  expect is_untouched(tab)
  tab.reload()
  expect is_untouched(tab) and tab.is_visible("Tie Piano")
  tab.visit(tea_link())
  expect is_won_tea(tab)

  third = open_tab(passed_on, browser: "third")
  expect title(third) == "Tea for Two" and straps(third) == four_straps
  expect heading(third) == "A friend's rig"
  third.click("Back to my rig")
  expect is_untouched(third)
}

fn rated(newtons: Int) -> Text {
  bytes = codec.from_base64_exact(tea_link().replace("/?wall=", ""), codec.base64_url_safe)
  text = (bytes else panic("it isn't base64")).utf8_lossy()
  "/?wall=" + codec.base64_url(text.replace(`"rating":2500`, `"rating":` + "{newtons}"))
}

fn all_saved(tab: BrowserTab) -> List<(Text, Text?)> {
  tab.stored_keys(:local).map(key => (copy key, tab.stored(:local, key)))
}

test "a link that can't be won, breaks a limit or is cut off is refused, and changes nothing" {
  set_time_limit(120s)
  tab = open_won_tea()
  go_to_night(tab, 2)
  (before, whole) = (all_saved(tab), tea_link())
  links: List<Text> = [rated(1000), rated(5050), whole[..whole.size / 2], "/?wall="]
  for link in links {
    tab.visit(link)
    expect tab.is_visible("That link's wall can't be used.") and title(tab) == "Rusty Twins"
    expect all_saved(tab) == before
  }

  tab.visit(rated(1050))
  expect title(tab) == "Tea for Two" and is_untouched(tab)
}

test "a wall that's sent again with new words keeps my rig and stars" {
  set_time_limit(120s)
  tab = open_won_tea()
  tab.visit(link_after([:title("Tea for Three"), :hint("")]))
  expect title(tab) == "Tea for Three" and straps(tab) == four_straps and stars_on_tab(tab, 9) == 3
}

test "a night's stars go to its own wall, though another tab has opened a later one" {
  set_time_limit(120s)
  tab = open_tab(tea_link())
  tie_four_straps(tab)
  tab.click("Sleep on it")
  other = open_tab(piano_link())
  tab.click("Skip to dawn")
  expect is_untouched(other)
  passed_on = share(tab)
  tab.click("Change the rig")
  tie(tab, "middle", "Piano")
  expect straps(other) == ["Middle to Piano"]
  other.visit(passed_on)
  expect is_won_tea(other) and is_won_tea(tab)
}

test "a friend's wall whose save is damaged, or can't be won, is set aside at no cost to another" {
  set_time_limit(120s)
  tab = open_won_tea()
  tab.visit(piano_link())
  (sound, damaged) = each((`"guide"`, `"gui`), ("1400", "5050"), ("1400", "1000"))
  for (key, text) in all_saved(tab) {
    if text is some(it) and it.contains("Piano") {
      tab.store(:local, key, it.replace(sound, damaged))
    }
  }

  for _ in 0..2 {
    expect title(tab) == "Nursery Slab" and tab.count(css("[role=tab]")) == 8
    tab.reload()
  }

  tab.visit(tea_link())
  expect is_won_tea(tab)
}

test "a change of rig keeps the stars that another tab has only just saved" {
  tab = open_tab(tea_link())
  (key, text) = only_save(tab)
  tab.store(:local, key, text.replace(`"stars":0`, `"stars":2`), is_heard: false)
  tie(tab, "middle", "Snacks")
  tab.reload()
  expect straps(tab) == ["Middle to Snacks"] and stars_on_tab(tab, 9) == 2
}

test "a friend's wall can be played though it can't be saved" {
  set_time_limit(120s)
  tab = open_tab("/")
  tab.set_storage_full(true)
  tab.visit(tea_link())
  tie_four_straps(tab)
  expect straps(tab) == four_straps and not tab.is_disabled("Undo")
  expect tab.has_text(css(".toasts"), "This browser wouldn't save your friend's wall.")
}

test "the summit counts the stars of neither new tab" {
  set_time_limit(120s)
  tab = open_won_wall()
  tab.visit(tea_link())
  tie_four_straps(tab)
  sleep_until_dawn(tab)
  go_to_night(tab, 7)
  use_solution(tab)
  sleep_until_dawn(tab)
  expect tab.count(css(".nights .earned")) == 6
  expect tab.is_visible("You've reached the summit, with 0 of 21 stars!")
}

test "nine tabs, and the longest and widest words, fit at any width" {
  set_time_limit(120s)
  words = [Change.title("W".repeat(30)), :hint("W".repeat(140)), :name(0, "W".repeat(8))]
  tab = open_tab(link_after(words))
  tab.click("Need a hint?")
  for width in [1280, 941, 601, 320] {
    tab.resize(width, 800)
    expect not ["html", ".panel", ".nights"].any(name => tab.overflows_horizontally(css(name)))
    expect tab.bounding_box(css(".bag text:first-of-type")).width
      <= tab.bounding_box(css(".bag rect")).width
  }
}
