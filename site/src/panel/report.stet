// The morning report.
import icons { Icon }
import ../picture/figures { Teapot }
import ../rules/diary
import ../rules/film { Film }
import ../rules/frame { Placed }
import ../rules/night { Night }
import ../rules/vector { Vector }
import ../rules/walls { Level }
import ../rules/words
import ../state/logbook
import ../state/playback
import ../state/workshop
import ./load_tables { AnchorTable, StrapTable }
import ./parts { Replay, Stars }

pub view Report(film: Frozen<Film>) {
  <section role="status">
    <p class="eyebrow">"Morning report"</p>
    <header class="heading-row verdict">
      <h2>{diary.headline(film.morning)}</h2>
      <Stars count={film.morning.stars()}/>
    </header>
    if workshop.is_borrowed {
      <p class="muted">"This rig is borrowed, so its stars aren't added to yours."</p>
    }
    <ul class="goals">
      <Goal
        is_met={film.morning.kept_everyone()}
        met="The sleepers and their luggage are still up"
        missed={loss(film.morning)}
      />
      <Goal
        is_met={film.morning.spared_the_anchors()}
        met="No anchor was overloaded"
        missed="An anchor was overloaded"
      />
    </ul>
    <TeapotNews morning={film.morning}/>
    if film.morning.stars() > 0 and workshop.venue is :night(level) { <Onward level={level}/> }
  </section>
  <StrapTable film={film}/>
  <AnchorTable film={film}/>
}

view Onward(level: Level) {
  if level.next() is some(next) {
    <button class="primary" on.click={playback.move_camp(:night(next))}>
      "Climb on to {next.wall().title}"
    </button>
  } else {
    stars = Level.all.sum(it => logbook.saved.stars(it))
    <p class="summit">"You've reached the summit, with {stars} of {3 * Level.all.size} stars!"</p>
  }
}

fn loss(morning: Night) -> Text {
  "{if morning.sleepers_left is none { "Luggage" } else { "The sleepers" }} fell, so there are no stars"
}

view Goal(is_met: Bool, met: Str, missed: Str) {
  <li class={if is_met { "safe" } else { "overloaded" }}>
    if is_met { <Icon name={icons.check}/>{met} } else { <Icon name={icons.x}/>{missed} }
  </li>
}

view TeapotNews(morning: Night) {
  <div class="teapot-news">
    <Protractor tilt={morning.teapot_left?.tilt}/>
    <div>
      if morning.teapot_left is some(left) {
        <h3 class="overloaded">"The teapot departed at {words.degrees(left.tilt)}"</h3>
        <p class="muted">"That was the platform's tilt at " <Replay frame={left.frame}/>"."</p>
      } else {
        <h3 class="safe">"The teapot never departed"</h3>
        <p class="muted">"The platform's worst tilt was {words.degrees(morning.worst_tilt)}."</p>
      }
    </div>
  </div>
}

// The platform as the teapot left it, or a level one if it never did.
view Protractor(tilt: F64?) {
  <svg class="protractor" viewBox="-50 -46 100 92" aria-hidden="true">
    <circle r="44" fill="#171531"/>
    <path d="M-44 0H44" stroke="#b9b4d9" stroke-dasharray="3 3"/>
    <g class="beam inked" transform="rotate({(tilt else 0.0).to_fixed(0)})">
      <rect x="-43" y="-5" width="86" height="9" rx="4" fill="#f6c453"/>
      <Teapot
        placed={Placed {
          position: Vector { x: if tilt is some(angle) { 20.0 * angle.sign() } else { 0.0 } },
        }}
        is_steaming={tilt is none}
      />
    </g>
  </svg>
}
