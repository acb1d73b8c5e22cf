// Sending a rig or a wall as a link, and opening one.
import browser
import icons { Icon }
import router
import widgets/toasts
import ../rules/dare { Invitation }
import ../rules/postcard { Postcard }
import ../state/logbook
import ../state/workshop

task open_shared_rig {
  code = router.query("rig") else return

  // The code comes out of the address, or a reload would undo the player's later changes.
  router.replace("?")
  card = Postcard.from_code(code)
    else return toasts.show("That link's rig couldn't be read.", kind: :warning)
  workshop.open(:night(card.level))
  workshop.borrow(card.rig, :friend)
  if not workshop.is_borrowed { return }
  toasts.show(
    "This rig came from a link. It replaces your own only if you change it, and Undo brings yours back.",
    duration: 10s,
  )
}

fn share() {
  match workshop.venue {
    :night(level) => copy_link("rig", Postcard { level, rig: workshop.rig }.code())
    :mine => {
      dare = logbook.mine.dare() else return toasts.show(
        "Your wall needs three stars before it can be shared.",
        kind: :warning,
      )
      copy_link("wall", Invitation { dare }.code())
    }
  }
}

// `what` is the name of the link's parameter too.
action copy_link(what: Text, code: Text) {
  skip if running

  if await Clipboard.write("{window.location.origin}{window.location.pathname}?{what}={code}") {
    toasts.show("Copied a link to this {what}.", kind: :success)
  } else {
    toasts.show("This browser wouldn't copy the link.", kind: :error)
  }
}

pub view ShareButton() {
  <button
    class="icon"
    aria-label="Share"
    data-tip="Copy a link to this {if workshop.venue is :night(_) { "rig" } else { "wall" }}"
    on.click={share()}
  >
    <Icon name={icons.link}/>
  </button>
}
