// A bar for each strap's load, which follows the night as it plays.
import ../picture/straps
import ../rules/film { Film }
import ../rules/words
import ../state/playback
import ./parts { Chip }

// A bar is full at this many newtons.
const full_scale = 2500.0

pub view Meters(film: Frozen<Film>) {
  <section>
    <h3>"Loads right now"</h3>
    <ul class="meters">
      for state in film.frames[playback.frame].straps {
        strap = film.morning.rig.straps.get(state.number) else continue
        load = state.webbing.tension
        <li>
          <Chip number={state.number}/>
          <span>{words.strap_ends(film.morning.wall, strap)}</span>
          <strong>
            if load > 0.0 { "{words.kilonewtons(load)} kN" } else { "slack" }
          </strong>
          <span class="bar">
            <span
              style.width="{min(100.0, 100.0 * load / full_scale)}%"
              style.background-color={straps.color(state.number)}
            ></span>
          </span>
        </li>
      }
    </ul>
  </section>
}
