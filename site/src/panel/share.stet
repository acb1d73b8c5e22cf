// Sending a rig as a link, and opening one.
import browser
import icons { Icon }
import router
import widgets/toasts
import ../rules/postcard { Postcard }
import ../state/workshop

task open_shared_rig {
  code = router.query("rig") else return

  // The code comes out of the address, or a reload would undo the player's later changes.
  router.replace("?")
  card = Postcard.from_code(code)
    else return toasts.show("That link's rig couldn't be read.", kind: :warning)
  workshop.open(:night(card.level))
  workshop.borrow(card.rig, :friend)
  if not workshop.is_borrowed { return }
  toasts.show(
    "This rig came from a link. It replaces your own only if you change it, and Undo brings yours back.",
    duration: 10s,
  )
}

action copy_link() {
  skip if running

  :night(level) = workshop.venue else return
  code = Postcard { level, rig: workshop.rig }.code()
  if await Clipboard.write("{window.location.origin}{window.location.pathname}?rig={code}") {
    toasts.show("Copied a link to this rig.", kind: :success)
  } else {
    toasts.show("This browser wouldn't copy the link.", kind: :error)
  }
}

pub view ShareButton() {
  <button class="icon" aria-label="Share" data-tip="Copy a link to this rig" on.click={copy_link()}>
    <Icon name={icons.link}/>
  </button>
}
