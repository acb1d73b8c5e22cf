// Sessions on My wall, compared with a plain model of its versions and their stars.
import random
import test_tabs { BrowserTab, css, open_tab }
import ../player {
  change_the_wall, enter, lengths, open_my_wall, share, sleep_until_dawn, stars_on_tab,
  tie_four_straps,
}
import ../rules/dare { Invitation }

with test_tabs

// Only a new rating makes a new version. Strap 4 earns three stars if it's snug, and two if not.
data Shown { version: Int = 0, rating: Int = 2500, title: Text = "My wall", slack: Int = 0 }

data Model {
  trail: List<Shown> = [Shown {}],
  at: Int = 0,
  // These two go by version.
  stars: List<Int> = [0],
  winning_slack: Map<Int, Int> = Map(),
}

fn Model.now(self) -> Shown { @trail[@at] }

fn Model.show(edit self, take next: Shown) {
  if next == @now() { return }
  @trail.truncate(@at + 1)
  @trail.push(next)
  @at += 1
}

type Move = rate | retitle | slacken | sleep | undo | redo | reload

const moves: List<Move> = [
  :rate, :rate, :retitle, :slacken, :slacken, :sleep, :sleep, :sleep, :undo, :undo, :undo, :undo,
  :redo, :redo, :redo, :reload,
]

fn play(tab: BrowserTab, edit model: Model, edit rng: random.Rng) {
  now = copy model.now()
  match moves[rng.below(moves.size)] {
    :rate => {
      rating = 5500 - now.rating
      enter(tab, "Rating of anchor C", (F64(rating) / 1000.0).to_fixed(2))
      model.show(Shown { ..now, rating, version: model.stars.size })
      model.stars.push(0)
    }
    :retitle => {
      title = "Wall {rng.below(3)}"
      enter(tab, "Title", title)
      model.show(Shown { ..now, title })
    }
    :slacken => {
      slack = [0, 1, 40][rng.below(3)]
      if tab.count(css(".open")) == 0 { tab.click(css(".ends", text: "Nut C to right end")) }
      enter(tab, "Slack", "{slack}")
      model.show(Shown { ..now, slack })
    }
    :sleep => {
      sleep_until_dawn(tab)
      change_the_wall(tab)
      earned = if now.slack == 40 { 2 } else { 3 }
      model.stars[now.version] = max(model.stars[now.version], earned)
      if earned == 3 { model.winning_slack[now.version] = now.slack }
    }
    :undo => if model.at > 0 {
      tab.click("Undo")
      model.at -= 1
    }
    :redo => if model.at < model.trail.size - 1 {
      tab.click("Redo")
      model.at += 1
    }
    :reload => {
      tab.reload()
      change_the_wall(tab)
      model = Model { ..model, trail: [now], at: 0 }
    }
  }
}

test "whatever is changed, slept on or undone, both tabs show that version's own stars" {
  set_time_limit(120s)
  var rng = random.new(each(0..5)), model = Model {}
  tab = open_my_wall()
  tie_four_straps(tab)
  tab.reload()
  change_the_wall(tab)
  other = open_tab("/")
  for _ in 0..25 {
    play(tab, edit model, edit rng)
    now = model.now()
    expect tab.value("Title") == now.title and other.is_visible(now.title)
    for seen in [tab, other] {
      expect stars_on_tab(seen, 8) == model.stars[now.version]
      expect lengths(seen)[3] == "{280 + now.slack} cm"
      expect seen.texts(css(".anchor-load"))[2]
        .ends_with("{(F64(now.rating) / 1000.0).to_fixed(2)} kN")
    }
  }

  now = model.now()
  slack = model.winning_slack.get(now.version) else return
  dare = (Invitation.from_code(share(other).replace("/?wall=", "")) else panic("it's refused")).dare
  expect dare.guide.straps[4].slack == slack
  expect dare.wall.title == now.title and dare.wall.anchors[2].rating == now.rating
}

test "nothing that's pressed at random while a wall is being set makes the page panic" {
  set_time_limit(120s)
  tab = open_my_wall()
  tie_four_straps(tab)
  change_the_wall(tab)
  tab.run_random_steps(80)
}
