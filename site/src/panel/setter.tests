import test_tabs { css, open_tab }
import ../player {
  change_the_wall, enter, four_straps, go_to_my_wall, go_to_night, open_my_wall, open_won_wall,
  select_strap, sleep_until_dawn, stars_on_tab, start_from, straps, tie, tie_four_straps, title,
}
import ../rules/limits { Breach }

with test_tabs

test "stars outlast a new name but not a new weight, and come back with their version" {
  tab = open_won_wall()
  change_the_wall(tab)
  enter(tab, "Name of bag 1", "Piano")
  expect straps(tab)[2] == "Middle to Piano" and stars_on_tab(tab, 8) == 3
  enter(tab, "Weight of bag 1", "100")
  expect tab.texts(css(".strap-load"))[2] == "0.99" and stars_on_tab(tab, 8) == 0
  enter(tab, "Rating of anchor C", "1.40")
  sleep_until_dawn(tab)
  expect tab.texts(css(".anchor-table td"))[8..] == ["Nut C", "1.40 kN", "1.39 kN", "held"]
  expect stars_on_tab(tab, 8) == 3
  change_the_wall(tab)
  enter(tab, "Rating of anchor C", "1.35")
  sleep_until_dawn(tab)
  expect tab.texts(css(".anchor-table td"))[11] == "ripped out" and stars_on_tab(tab, 8) == 0
  tab.click("Change the rig")
  tab.click("Undo")
  expect tab.texts(css(".anchor-load"))[2].ends_with("of 1.40 kN") and stars_on_tab(tab, 8) == 3
}

test "each kind of change clears the stars, except to the words, and Undo restores them" {
  set_time_limit(120s)
  tab = open_won_wall()
  change_the_wall(tab)
  entries = [
    ("Title", "Tea for Two", 3),
    ("Hint", "", 3),
    ("Name of bag 1", "Éclairs", 3),
    ("Kind of anchor A", "Shrub", 0),
    ("Rating of anchor A", "5", 0),
    ("Number of straps", "8", 0),
    ("Number of rings", "3", 0),
  ]
  for (field, text, stars) in entries {
    enter(tab, field, text)
    expect stars_on_tab(tab, 8) == stars
    tab.click("Undo")
    expect stars_on_tab(tab, 8) == 3
  }

  for button in ["Add an anchor", "Add a bag", "Remove bag 1"] {
    tab.click(button)
    expect stars_on_tab(tab, 8) == 0
    tab.click("Undo")
    expect stars_on_tab(tab, 8) == 3 and straps(tab) == four_straps
  }
}

test "removing an anchor unties its strap and closes up the letters, as one step" {
  tab = open_won_wall()
  change_the_wall(tab)
  tab.click("Remove anchor A")
  left: List<Text> = ["Weak bolt A to right end", "Middle to Snacks", "Nut B to right end"]
  expect straps(tab) == left and tab.texts(css(".strap-chip")) == ["2", "3", "4"]
  tab.click(each("Remove anchor A", "Remove anchor B"))
  expect tab.is_visible("A wall has two to seven anchors.") and straps(tab) == left
  tab.click("Undo")
  expect straps(tab) == four_straps and stars_on_tab(tab, 8) == 3
}

test "gear can be cut only to what's in use, and the straps that are left stay tied" {
  tab = open_tab("/")
  go_to_night(tab, 2)
  tie(tab, "piton A", "piton B")
  tab.click("Thread a ring")
  tie(tab, "ring 1", "left end")
  tie(tab, "nut D", "right end")
  tie(tab, "middle", "Water")
  tied = straps(tab)
  go_to_my_wall(tab)
  start_from(tab, "Rusty Twins")
  change_the_wall(tab)
  enter(tab, "Number of straps", "3")
  enter(tab, "Number of rings", "0")
  expect tab.is_visible(Breach.straps_in_use.reason) and tab.is_visible(Breach.rings_in_use.reason)
  expect straps(tab) == tied and tab.texts(css(".spares")) == ["0 straps and 0 rings left"]
  tab.click("Remove anchor A")
  left: List<Text> = ["Nut C to right end", "Middle to Water"]
  expect straps(tab) == left and tab.texts(css(".strap-chip")) == ["3", "4"]
  enter(tab, "Number of straps", "3")
  enter(tab, "Number of rings", "0")
  tab.reload()
  expect straps(tab) == left and tab.texts(css(".spares")) == ["1 strap left"]
  go_to_night(tab, 2)
  expect straps(tab) == tied and tab.count(css(".anchor")) == 4
}

test "straps that are numbered afresh go in the order that they were tied, even after a reload" {
  tab = open_my_wall()
  tie_four_straps(tab)
  tie(tab, "nut C", "middle")
  for number in [1, 2] {
    select_strap(tab, number)
    tab.click("Untie")
  }

  tie(tab, "bolt A", "left end")
  expect tab.texts(css(".open .strap-chip")) == ["1"]
  tab.reload()
  change_the_wall(tab)
  enter(tab, "Number of straps", "4")
  expect tab.texts(css(".strap-chip")) == ["1", "2", "3", "4"]
  expect straps(tab)
    == ["Middle to Snacks", "Nut C to right end", "Nut C to middle", "Bolt A to left end"]
}

test "an entry past a limit is refused, saying why, and its field shows the wall's value again" {
  tab = open_my_wall()
  change_the_wall(tab)
  entries: List<(Text, Text, Breach)> = [
    ("Title", "  ", :title),
    ("Hint", "a".repeat(141), :hint),
    ("Kind of anchor A", "Weak bolt", :weak_bolts),
    ("Kind of anchor B", "Nut", :weak_bolts),
    ("Rating of anchor C", "1.42", :rating),
    ("Rating of anchor C", "0", :rating),
    ("Rating of anchor C", "90000000000000000", :rating),
    ("Name of bag 1", "Sandwiches", :bag_name),
    ("Weight of bag 1", "121", :bag_weight),
    ("Number of straps", "9", :strap_count),
    ("Number of rings", "-1", :ring_count),
  ]
  (field, text, breach) = entries[each(0..entries.size)]
  before = tab.value(field)
  enter(tab, field, text)
  expect tab.is_visible(breach.reason) and tab.value(field) == before and tab.is_disabled("Undo")
}

test "the weak bolt can't be removed" {
  tab = open_my_wall()
  change_the_wall(tab)
  tab.click("Remove anchor B")
  expect tab.is_visible("Exactly one anchor is the weak bolt.") and tab.count(css(".anchor")) == 3
}

test "the title and the hint are shown once they're set, and only My wall can be changed" {
  tab = open_my_wall()
  change_the_wall(tab)
  enter(tab, "Title", " Tea for Two ")
  enter(tab, "Hint", "Trust nothing.")
  tab.click("Done")
  tab.click("Need a hint?")
  expect title(tab) == "Tea for Two" and tab.is_visible("Trust nothing.")
  change_the_wall(tab)
  go_to_night(tab, 1)
  expect not ["Change the wall", "Start from", "Done", "Title"].any(name => tab.is_visible(name))
}
