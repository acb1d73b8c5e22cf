// Anchors, each with a gauge that fills as its load nears its rating, and an arrow for that load.
import ../rules/frame { AnchorState }
import ../rules/vector { Vector }
import ../rules/wall { Anchor, Gear, Wall }
import ../rules/words
import ./figures { translation }
import ./sizes { half_label }

// A class for the share of its rating that an anchor bears.
pub fn strain(share: F64) -> Literal {
  if share > 1.0 { "overloaded" } else if share > 0.8 { "strained" } else { "safe" }
}

pub view Fitting(anchor: Anchor, state: AnchorState) {
  live share = state.force.length() / F64(anchor.rating)

  if not state.hold.is_holding() { <Scar anchor={anchor}/> }
  <g class="anchor {strain(@share)}" transform={translation(state.position)}>
    if state.hold.is_holding() {
      <Arrow state={state}/>
      <circle r="22" fill="none" stroke="#241b38" stroke-width="8" opacity="0.7"/>
      <circle
        class="gauge"
        r="22"
        fill="none"
        stroke="currentColor"
        stroke-width="5"
        transform="rotate(-90)"
        pathLength="100"
        stroke-dasharray="{(100.0 * @share).to_fixed(0)} 100"
      />
    }
    <Hardware gear={anchor.gear}/>
  </g>
}

view Arrow(state: AnchorState) {
  live tip = 34.0 + min(state.force.length(), 3000.0) / 40.0

  if state.force.length() > 20.0 {
    <path
      class="inked force"
      d="M24 -3H{@tip - 8.0}v-7l15 10 -15 10v-7H24Z"
      fill="currentColor"
      transform="rotate({state.force.degrees().to_fixed(0)})"
    />
  }
}

view Hardware(gear: Gear) {
  <g class="inked" fill="#d5dbea">
    match gear {
      :bolt => <path d="M-13 -7L0 -15 13 -7V7L0 15 -13 7Z"/>
      :nut => <path d="M-13 -12H13L8 13H-8Z" fill="#f6c453"/>
      :piton => <path d="M-1 -10L16 -16 10 1A10 10 0 1 1 -1 -10Z" fill="#c9b8b0"/>
      :shrub => <path
        d="M-9 11a8 8 0 0 1 -5 -14a9 9 0 0 1 12 -11a9 9 0 0 1 15 8a9 9 0 0 1 -4 17Z"
        fill="#6fbf73"
      />
      :weak_bolt => <path
        d="M-13 -7L0 -15 4 -7 8 -10 13 -7V7L0 15 -4 8 -8 10 -13 7Z"
        fill="#e2683e"
      />
    }
    <circle r="3.5" fill="#241b38"/>
  </g>
}

// The hole that an anchor leaves, and the chips that fly when it goes.
view Scar(anchor: Anchor) {
  <g class="scar" transform="translate({anchor.spot.x} {anchor.spot.y})">
    <path d="M-12 -3l6 -3 1 -8 7 6 9 -3 -2 9 5 7 -9 1 -4 8 -4 -8 -8 -1z" fill="#1a1330"/>
    <g class="burst">
      <path
        class="inked"
        d="M-46 -6l18 -6 -6 -18 20 9 12 -18 8 18 22 -10 -4 19 22 8 -20 9 8 19 -22 -7 -10 18 -9 -18 -22 8 5 -18z"
        fill="#fff08a"
      />
      <text y="5" font-size="16" fill="#241b38">"PING!"</text>
    </g>
  </g>
}

pub view Label(wall: Wall, index: Int, state: AnchorState, place: Vector) {
  live anchor = wall.anchors[index]
  live load = state.force.length()

  <g class="anchor-label" transform={translation(place)}>
    <rect
      x={-half_label.x}
      y={-half_label.y}
      width={2.0 * half_label.x}
      height={2.0 * half_label.y}
      rx="8"
      fill="#241b38"
      opacity="0.85"
    />
    <text y="-3" font-size="13" fill={if @anchor.gear == :weak_bolt { "#ffac5e" } else { "white" }}>
      {words.point_title(wall, :anchor(index))}
    </text>
    <text
      class="anchor-load {if state.hold.is_holding() { strain(@load / state.hold.rating) } else { "overloaded" }}"
      y="12"
      font-size="12.5"
      fill="currentColor"
    >
      match state.hold.grip {
        :holding => "{words.kilonewtons(@load)} of {words.kilonewtons(state.hold.rating)} kN"
        :ripped(_) => "ripped out"
        :let_go => "let go"
      }
    </text>
  </g>
}
