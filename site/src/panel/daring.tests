// Sharing a wall that a player has set.
import test_tabs { BrowserTab, css }
import ../player {
  change_the_wall, enter, open_my_wall, open_won_wall, share, sleep_until_dawn, tie_four_straps,
}
import ../rules/dare { Dare, Invitation }

with test_tabs

const needs_stars = "Your wall needs three stars before it can be shared."

fn dare_in(link: Str) -> Dare {
  (Invitation.from_code(link.replace("/?wall=", "")) else panic("the link can't be used")).dare
}

fn expect_refusal(tab: BrowserTab) {
  tab.click("Share")
  expect tab.is_visible(needs_stars) and tab.copied() is none
}

test "My wall can't be shared before its night, or with two stars" {
  tab = open_my_wall()
  tie_four_straps(tab)
  if each(true, false) {
    tab.type("Slack", "40")
    sleep_until_dawn(tab)
    expect tab.count(css(".nights .earned")) == 2
  }

  expect_refusal(tab)
}

// Wins My wall with a piano on it, and with nut C only just strong enough.
fn open_piano_wall() -> BrowserTab {
  tab = open_won_wall()
  change_the_wall(tab)
  enter(tab, "Name of bag 1", "Piano")
  enter(tab, "Weight of bag 1", "100")
  enter(tab, "Rating of anchor C", "1.40")
  sleep_until_dawn(tab)
  tab
}

test "a wall that has lost its stars can't be shared, until Undo brings them back" {
  tab = open_piano_wall()
  change_the_wall(tab)
  enter(tab, "Rating of anchor C", "1.35")
  sleep_until_dawn(tab)
  expect_refusal(tab)
  tab.click("Change the rig")
  tab.click("Undo")
  expect dare_in(share(tab)).wall.anchors[2].rating == 1400
}

test "the link has the rig that last earned three stars, whatever has been tried since" {
  tab = open_won_wall()
  tab.type("Slack", "1")
  sleep_until_dawn(tab)
  tab.click("Change the rig")
  tab.type("Slack", "40")
  sleep_until_dawn(tab)
  tab.reload()
  expect dare_in(share(tab)).guide.straps[4].slack == 1
}

test "stars that a save has made up can't be shared" {
  tab = open_won_wall()
  text = tab.stored(:local, "my-wall") else panic("nothing was saved")
  tab.store(:local, "my-wall", text.replace(`"rating":2500`, `"rating":1000`))
  expect_refusal(tab)
}
