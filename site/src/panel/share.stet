// Sending a rig or a wall as a link, and opening one.
import browser
import icons { Icon }
import router
import widgets/toasts
import ../rules/dare { Invitation }
import ../rules/postcard { Postcard }
import ../rules/rig { Rig }
import ../state/friends
import ../state/logbook
import ../state/workshop

task open_link {
  (wall_code, rig_code) = (router.query("wall"), router.query("rig"))
  if wall_code is none and rig_code is none { return }

  // The code comes out of the address, or a reload would undo the player's later changes.
  router.replace("?")
  if wall_code is some(code) { open_wall(code) } else if rig_code is some(code) { open_rig(code) }
}

fn open_wall(code: Str) {
  invitation = Invitation.from_code(code)
    else return toasts.show("That link's wall can't be used.", kind: :warning)
  friends.open(invitation.dare)
  workshop.open(:friends)
  if invitation.rig is some(rig) { borrow(rig) }
}

fn open_rig(code: Str) {
  card = Postcard.from_code(code)
    else return toasts.show("That link's rig couldn't be read.", kind: :warning)
  workshop.open(:night(card.level))
  borrow(card.rig)
}

fn borrow(rig: Rig) {
  workshop.borrow(rig, :friend)
  if not workshop.is_borrowed { return }
  toasts.show(
    "This rig came from a link. It replaces your own only if you change it, and Undo brings yours back.",
    duration: 10s,
  )
}

fn share() {
  match workshop.venue {
    :night(level) => copy_link("rig", Postcard { level, rig: workshop.rig }.code())
    :mine => {
      dare = logbook.mine.dare() else return toasts.show(
        "Your wall needs three stars before it can be shared.",
        kind: :warning,
      )
      copy_link("wall", Invitation { dare }.code())
    }
    :friends => {
      // Its save may have been erased or damaged in another tab, during a night.
      dare = friends.dare_on(workshop.wall)
        else return toasts.show("This wall can't be shared any more.", kind: :warning)
      copy_link("wall", Invitation { dare, rig: workshop.rig }.code())
    }
  }
}

// `what` is the name of the link's parameter too.
action copy_link(what: Text, code: Text) {
  skip if running

  if await Clipboard.write("{window.location.origin}{window.location.pathname}?{what}={code}") {
    toasts.show("Copied a link to this {what}.", kind: :success)
  } else {
    toasts.show("This browser wouldn't copy the link.", kind: :error)
  }
}

pub view ShareButton() {
  <button
    class="icon"
    aria-label="Share"
    data-tip="Copy a link to this {if workshop.venue is :night(_) { "rig" } else { "wall" }}"
    on.click={share()}
  >
    <Icon name={icons.link}/>
  </button>
}
