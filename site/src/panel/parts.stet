// Small views that several of the panels draw.
import icons { Icon }
import ../picture/straps
import ../rules/night { frames_per_second }
import ../rules/words
import ../state/playback
import ../state/workshop

pub view Stars(count: Int) {
  <span class="stars" role="img" aria-label="{count} of 3 stars">
    for star in 0..3 {
      <span class.earned={star < count}><Icon name={icons.star}/></span>
    }
  </span>
}

// A strap's number, in its color.
pub view Chip(number: Int) {
  <span class="strap-chip" style.background-color={straps.color(number)}>{number}</span>
}

// A time that can be pressed, to watch again from just before it.
pub view Replay(frame: Int) {
  <button
    class="link"
    data-tip="Watch this again"
    on.click={playback.play_from(frame - frames_per_second / 2)}
  >
    {words.clock_at(frame)}
  </button>
}

pub view UndoButtons() {
  <button
    class="ghost icon small"
    aria-label="Undo"
    data-tip="Undo"
    disabled={not workshop.can_undo}
    on.click={workshop.step_back()}
  >
    <Icon name={icons.undo_2}/>
  </button>
  <button
    class="ghost icon small"
    aria-label="Redo"
    data-tip="Redo"
    disabled={not workshop.can_redo}
    on.click={workshop.step_forward()}
  >
    <Icon name={icons.redo_2}/>
  </button>
}

// The heading of a list in the wall's form, with a button that adds to the list.
pub view ListHeading(title: Str, button: Str, on.add) {
  <header class="heading-row">
    <h3>{title}</h3>
    <button class="ghost small" on.click={on.add()}><Icon name={icons.plus}/>{button}</button>
  </header>
}

pub view RemoveButton(name: Str, on.remove) {
  <button class="ghost icon" aria-label="Remove {name}" on.click={on.remove()}>
    <Icon name={icons.x}/>
  </button>
}
