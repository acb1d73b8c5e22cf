// The list of straps, in which the selected one opens to be adjusted.
import icons { Icon }
import ../rules/layout
import ../rules/rig { Strap, least_slack, most_slack }
import ../rules/words
import ../state/workshop
import ./parts { Chip }

pub view StrapList() {
  <ul class="straps" tabindex="-1" aria-label="Straps">
    for number in workshop.rig.straps.keys().sorted() {
      strap = workshop.rig.straps.get(number) else continue
      is_open = workshop.selected == number
      <li class.open={is_open}>
        <button
          class="plain strap-row"
          aria-expanded={is_open}
          on.click={workshop.select(if is_open { none } else { number })}
        >
          <Chip number={number}/>
          <span class="ends">{words.strap_ends(workshop.wall, strap)}</span>
          <span class="length muted">"{layout.length(workshop.wall, workshop.rig, strap)} cm"</span>
        </button>
        if is_open { <Adjuster number={number} strap={strap}/> }
      </li>
    }
  </ul>
  if workshop.rig.straps.is_empty() {
    <p class="muted">
      "Nothing is tied yet. Start with a strap from an anchor to each end of the platform."
    </p>
  }
}

view Adjuster(number: Int, strap: Strap) {
  live span = layout.span(workshop.wall, workshop.rig, strap)
  live length = layout.length(workshop.wall, workshop.rig, strap)

  // A slider that's removed never hears that it was let go.
  task let_go_on_closing {
    on_exit(() => workshop.set_sliding(false))
    await until false
  }

  <div class="adjuster">
    <div class="slider">
      <button class="icon small" aria-label="Shorten" on.click={workshop.lengthen(number, -1)}>
        <Icon name={icons.minus}/>
      </button>
      // A browser's own `change` may come mid-drag, or not at all, so it can't mark a drag's end.
      <input
        type="range"
        aria-label="Slack"
        aria-valuetext="{@length} cm long"
        min={least_slack}
        max={most_slack}
        value={Int(strap.slack)}
        on.pointerdown={workshop.set_sliding(true)}
        on.input={workshop.slide(number, value)}
        on.pointerup={workshop.set_sliding(false)}
        on.pointercancel={workshop.set_sliding(false)}
        on.lostpointercapture={workshop.set_sliding(false)}
      />
      <button class="icon small" aria-label="Lengthen" on.click={workshop.lengthen(number, 1)}>
        <Icon name={icons.plus}/>
      </button>
    </div>
    <div class="row">
      <span class="fit muted">{fit(@length - @span)}</span>
      if strap.ring is not none {
        <button class="small" on.click={workshop.remove_ring(number)}>"Remove the ring"</button>
      } else if workshop.wall.rings > 0 {
        <button
          class="small"
          disabled={workshop.rig.spare_rings() <= 0}
          on.click={workshop.add_ring(number)}
        >
          "Thread a ring"
        </button>
      }
      <button class="small" on.click={workshop.untie(number)}>"Untie"</button>
    </div>
  </div>
}

fn fit(slack: Int) -> Text {
  if slack == 0 {
    "Just reaches"
  } else if slack > 0 {
    "{slack} cm let out"
  } else {
    "{-slack} cm taken in"
  }
}
