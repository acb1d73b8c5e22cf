// The controls with which the player sets a wall of their own.
import icons { Icon }
import widgets/menus
import ../rules/walls { Level }
import ../state/hand
import ../state/workshop

pub view StartFrom() {
  <menus.Menu class="small">
    view label() { "Start from"<Icon name={icons.chevron_down}/> }
    for level in Level.all {
      <menus.MenuItem
        on.click={
          hand.cancel()
          workshop.start_from(level)
        }
      >
        {level.wall().title}
      </menus.MenuItem>
    }
  </menus.Menu>
}
