// Rigs from the hint and from links, which the player can look at without losing their own.
import json
import random
import test_tabs { BrowserTab, css, open_tab }
import ../player {
  go_to_night, heading, lengths, link_to, sleep_until_dawn, straps, tie, use_solution,
}
import ../pointers { cm, mouse }
import ../rules/guidebook
import ../rules/progress { Progress }
import ../rules/rig { Rig, Spot }
import ../rules/walls { Level }
import ../rules/words

with test_tabs

// On the first wall, these two rigs differ in their fourth strap.
const mine = "Bolt A to middle"
const guidebooks = "Nut C to right end"

fn open_with_mine() -> BrowserTab {
  tab = open_tab("/")
  tie(tab, "bolt A", "middle")
  tab
}

fn last_strap(tab: BrowserTab) -> Text { straps(tab).last() else "" }

test "watching the guidebook's rig and climbing on doesn't cost the player their own" {
  tab = open_with_mine()
  use_solution(tab)
  sleep_until_dawn(tab)
  tab.click("Climb on to Rusty Twins")
  go_to_night(tab, 1)
  expect (heading(tab), last_strap(tab)) == ("Your rig", mine)
}

test "comparing a friend's rig by Undo and Redo doesn't cost the player their own" {
  tab = open_with_mine()
  other = open_tab("/")
  tab.visit(link_to(:slab, guidebook.solution(:slab)))
  expect heading(tab) == "A friend's rig"
  expect (last_strap(tab), last_strap(other)) == (guidebooks, mine)
  tab.click("Undo")
  expect (last_strap(tab), last_strap(other)) == (mine, mine)
  tab.click("Redo")
  expect (last_strap(tab), last_strap(other)) == (guidebooks, mine)
  tab.reload()
  expect (last_strap(tab), last_strap(other)) == (mine, mine)
}

test "a change makes the guidebook's rig the player's own, until it's undone" {
  tab = open_with_mine()
  use_solution(tab)
  tab.press_in("Tie Snacks", "down")
  expect heading(tab) == "Your rig"
  is_undone = each(false, true)
  if is_undone {
    tab.click("Undo")
    expect heading(tab) == "The guidebook's rig"
  }

  tab.reload()
  expect (last_strap(tab), lengths(tab)[2][..])
    == if is_undone { (mine, "80 cm") } else { (guidebooks, "90 cm") }
}

test "the player's own rig is one press away after two borrowed ones, and that can be undone" {
  tab = open_with_mine()
  tab.visit(link_to(:slab, guidebook.first_rig(:slab)))
  use_solution(tab)
  tab.click("Back to my rig")
  expect (heading(tab), last_strap(tab)) == ("Your rig", mine)
  tab.click("Undo")
  expect (heading(tab), last_strap(tab)) == ("The guidebook's rig", guidebooks)
  tab.reload()
  expect last_strap(tab) == mine
}

test "a drag that's dropped, or that ends where it began, leaves a rig borrowed" {
  tab = open_with_mine()
  use_solution(tab)
  mouse.start_drag(tab, cm(300.0, 500.0), cm(300.0, 540.0))
  expect lengths(tab)[2] == "120 cm"
  if each(true, false) { tab.press("escape") } else { mouse.move(tab, cm(300.0, 500.0)) }
  mouse.lift(tab)
  expect (heading(tab), last_strap(tab)) == ("The guidebook's rig", guidebooks)
  tab.reload()
  expect last_strap(tab) == mine
}

test "a strap's controls stay where they are as a borrowed rig becomes the player's own" {
  tab = open_tab("/")
  use_solution(tab)
  tab.click(css(".ends", text: guidebooks))
  before = tab.bounding_box("Lengthen")
  tab.click("Lengthen")
  expect heading(tab) == "Your rig" and tab.bounding_box("Lengthen") == before
}

test "a change in another tab takes the place of a borrowed rig, and can't be undone from there" {
  (tab, other) = (open_with_mine(), open_tab("/"))
  use_solution(tab)
  other.press_in("Tie Snacks", "down")
  expect (heading(tab), last_strap(tab)) == ("Your rig", mine)
  expect lengths(tab)[2] == "90 cm" and tab.is_disabled("Undo")
}

// A plain model of one wall: every rig that has been shown since it was opened, and how it came.
table Arrival | heading: Str {
  tied        | "Your rig"
  from_hint   | "The guidebook's rig"
  from_link   | "A friend's rig"
}

data Shown { rig: Rig, arrival: Arrival }
data Model { trail: List<Shown>, at: Int = 0 }

fn Model.new(take own: Rig) -> Model { Model { trail: [Shown { rig: own, arrival: :tied }] } }

fn Model.now(self) -> Shown { @trail[@at] }

// The player's own rig is the last one that they tied, of those that haven't been undone.
fn Model.own(self) -> Rig {
  (@trail[..@at + 1].last_where(it => it.arrival == :tied) else panic("the first is tied")).rig
}

fn Model.show(edit self, take rig: Rig, arrival: Arrival) {
  next = Shown { arrival: if rig == @own() { :tied } else { arrival }, rig }
  if next == @now() { return }
  @trail.truncate(@at + 1)
  @trail.push(next)
  @at += 1
}

type Move = left | right | untie_all | hint | link | back | undo | redo | change_walls | reload

const moves: List<Move> = [
  :left, :right, :right, :untie_all, :hint, :hint, :hint, :link, :link, :back, :back,
  :undo, :undo, :undo, :undo, :redo, :redo, :redo, :change_walls, :reload,
]

// Makes a move on the page and in the model. A link's rig may well be the player's own.
fn play(tab: BrowserTab, edit model: Model, move: Move, linked: Rig) {
  match move {
    :left | :right => {
      tab.press_in("Tie Snacks", move.name)
      var rig = model.now().rig
      rig.place_bag(0, Spot {
        ..rig.bags[0],
        x: rig.bags[0].x + if move == :left { -10 } else { 10 },
      })

      model.show(rig, :tied)
    }
    :untie_all => if not model.now().rig.straps.is_empty() {
      tab.click("Untie everything")
      model.show(Level.slab.wall().empty_rig(), :tied)
    }
    :hint => {
      use_solution(tab)
      tab.click("Need a hint?")
      model.show(guidebook.solution(:slab), :from_hint)
    }
    :link => {
      tab.visit(link_to(:slab, linked))
      model = Model(model.own())
      model.show(linked, :from_link)
    }
    :back => if model.now().arrival != :tied {
      tab.click("Back to my rig")
      model.show(model.own(), :tied)
    }
    :undo => {
      tab.press("ctrl+z")
      model.at = max(model.at - 1, 0)
    }
    :redo => {
      tab.press("ctrl+shift+z")
      model.at = min(model.at + 1, model.trail.size - 1)
    }
    :change_walls => {
      for night in [2, 1] { go_to_night(tab, night) }
      model = Model(model.own())
    }
    :reload => {
      tab.reload()
      model = Model(model.own())
    }
  }
}

fn saved(tab: BrowserTab) -> Progress {
  json.decode<Progress>(tab.stored(:local, "progress") else return Progress {})
}

fn expect_shown(tab: BrowserTab, shown: Shown) {
  (wall, bag) = (Level.slab.wall(), shown.rig.bags[0])
  expect straps(tab) == shown.rig.straps.values().map(it => words.strap_ends(wall, it))
  expect tab.attribute("Tie Snacks", "transform") == "translate({bag.x}.0 {bag.y}.0)"
  expect heading(tab) == shown.arrival.heading
  expect tab.is_visible("Back to my rig") == (shown.arrival != :tied)
}

test "whatever is looked at, changed or undone, the rig that's saved is the player's own" {
  set_time_limit(120s)
  var rng = random.new(each(0..8)), model = Model(guidebook.first_rig(:slab))
  links = [guidebook.first_rig(:slab), guidebook.solution(:slab)]
  tab = open_tab("/")
  for _ in 0..30 {
    play(tab, edit model, moves[rng.below(moves.size)], links[rng.below(links.size)])
    expect_shown(tab, model.now())
    expect saved(tab).rig_for(:slab) == model.own()
  }
}
