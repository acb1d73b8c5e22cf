// What a move of a strap's end keeps, and how it's saved and shared, on each kind of tab.
import test_tabs { BrowserTab, css, open_tab }
import ../player {
  four_straps, go_to_night, heading, lengths, link_to, move_end, open_won_wall, select_strap, share,
  stars_on_tab, straps, tie, tie_four_straps, use_solution,
}
import ../rules/guidebook

with test_tabs

const own_ring = "A strap can't hang from its own ring, even by way of other straps."

fn open_rusty_twins() -> BrowserTab {
  tab = open_tab("/")
  go_to_night(tab, 2)
  tie(tab, "piton A", "piton B")
  tab.click("Thread a ring")
  tie(tab, "ring 1", "left end")
  tie(tab, "nut D", "right end")
  tie(tab, "middle", "Water")
  expect tab.is_visible("0 straps and 0 rings left")
  tab
}

test "a move needs no spare strap, and leaves the ring where it was, with what hangs from it" {
  tab = open_rusty_twins()
  ring = tab.attribute(css(".ring"), "transform")
  expect lengths(tab)[..2] == ["269 cm", "176 cm"]
  move_end(tab, 1, "piton B", "weak bolt C")
  expect straps(tab)[..2] == ["Piton A to weak bolt C", "Ring 1 to left end"]
  expect lengths(tab)[..2] == ["310 cm", "176 cm"]
  expect tab.attribute(css(".ring"), "transform") == ring
}

test "an end that's moved to a ring goes when the ring's strap is untied" {
  tab = open_rusty_twins()
  expect lengths(tab)[3] == "75 cm"
  move_end(tab, 4, "middle", "ring 1")
  expect straps(tab)[3] == "Ring 1 to Water" and lengths(tab)[3] == "284 cm"
  select_strap(tab, 1)
  tab.click("Untie")
  expect straps(tab) == ["Nut D to right end"]
}

test "a move that's refused says why, and changes nothing" {
  tab = open_rusty_twins()
  tab.reload()
  before = straps(tab)
  (dot, reason) = each(("piton A", "A strap needs two different points."), ("ring 1", own_ring))
  move_end(tab, 1, "piton B", dot)
  expect tab.is_visible(reason) and straps(tab) == before and tab.is_disabled("Undo")
  expect tab.texts(css(".open .ends")) == ["Piton A to piton B"]
}

// Last Resort has rings on straps 1 and 3.
test "an end on a later strap's ring is saved and shared, but the two can't hang from each other" {
  tab = open_tab(link_to(:summit, guidebook.solution(:summit)))
  for (number, is_refused) in [(1, false), (3, true)] {
    select_strap(tab, number)
    tab.press_in(css(".leader:nth-child(1 of .leader) + .end-handle"), "enter")
    tab.press_in("Tie ring {4 - number}", "enter")
    expect tab.is_visible(own_ring) == is_refused
  }

  moved = straps(tab)
  expect moved[0].starts_with("Ring 3 to") and not moved[2].contains("ing 1")
  tab.reload()
  expect straps(tab) == moved and straps(open_tab(share(tab), browser: "friend")) == moved
}

test "a move makes a borrowed rig the player's own, until it's undone" {
  tab = open_tab("/")
  use_solution(tab)
  move_end(tab, 3, "middle", "middle")
  expect heading(tab) == "The guidebook's rig"
  move_end(tab, 3, "middle", "left end")
  expect (straps(tab)[2], lengths(tab)[2], heading(tab))
    == ("Left end to Snacks", "144 cm", "Your rig")
  tab.click("Undo")
  expect heading(tab) == "The guidebook's rig"
  tab.reload()
  expect straps(tab) == ["Bolt A to left end", "Weak bolt B to right end", "Middle to Snacks"]
}

test "a move on My wall keeps its stars, and the link has the rig that earned them" {
  tab = open_won_wall()
  move_end(tab, 4, "nut C", "bolt A")
  tab.reload()
  expect straps(tab)[3] == "Bolt A to right end" and stars_on_tab(tab, 8) == 3
  friend = open_tab(share(tab), browser: "friend")
  use_solution(friend)
  expect straps(friend) == four_straps
}

test "a move on a friend's wall is saved" {
  friend = open_tab(share(open_won_wall()), browser: "friend")
  tie_four_straps(friend)
  move_end(friend, 2, "right end", "Snacks")
  friend.reload()
  expect straps(friend)[1] == "Weak bolt B to Snacks"
}

test "a move in one tab is shown in another, which lets go of the end that it held" {
  (tab, other) = (open_tab("/"), open_tab("/"))
  select_strap(other, 2)
  other.press_in("Move strap 2's end from right end", "enter")
  move_end(tab, 2, "weak bolt B", "nut C")
  other.press_in("Tie middle", "enter")
  for either in [tab, other] { expect straps(either)[1] == "Nut C to right end" }
}
