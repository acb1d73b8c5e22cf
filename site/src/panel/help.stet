// How to play.
import widgets/dialog { Dialog }
import widgets/shortcuts
import ../rules/night { steepest_bed }
import ../rules/wall { Rider }
import ../rules/words
import ../state/keys

pub view Help(on.close) {
  <Dialog class="help" aria-label="How to play" on.close={on.close()}>
    <header class="heading-row">
      <h2>"How to play"</h2>
      <button class="primary" on.click={on.close()}>"Got it"</button>
    </header>
    <h3>"Rigging"</h3>
    <ul>
      <li>"Drag between two white dots to tie a strap, or press one and then the other."</li>
      <li>
        "Select a strap to change its length, or to thread a ring onto it. The ring slides freely, and other straps can hang from it."
      </li>
      <li>
        "A selected strap has a handle near each end. To move that end, drag the handle to another white dot, or press the handle and then the dot. Tab and Enter work too, and Escape lets go. The strap keeps its slack, its ring and whatever hangs from that."
      </li>
      <li>
        "Move a bag or a ring by its grip, or with the arrow keys on its dot. A ring's grip is rimmed in its strap's color."
      </li>
      <li>"On a touch screen, swipe on bare rock or on the sky to scroll."</li>
    </ul>
    <h3>"Forces"</h3>
    <ul>
      <li>"Straps pull but never push, and a slack one carries nothing."</li>
      <li>
        "The weak bolt goes when the forecast says. Otherwise an anchor fails only when its load exceeds its rating."
      </li>
      <li>
        "1 kN is the weight of about 100 kg. Ada is {Rider.ada.kilograms} kg, and Bo is {Rider.bo.kilograms}."
      </li>
      <li>
        "The teapot starts to slide at about 10°, but a swaying platform can lose it at less. The sleepers bail out past {words.degrees(steepest_bed)}."
      </li>
    </ul>
    <h3>"Stars"</h3>
    <p>
      "Keep the sleepers and their luggage up until dawn for one star. Then there's another for overloading no anchor, and another for the teapot."
    </p>
    <h3>"Borrowed rigs"</h3>
    <p>
      "A rig from the hint or a link is borrowed. It isn't saved, and its stars aren't added to yours. Change it, and it becomes your own. A rig that you tied or changed earns stars, even if it matches the guidebook's."
    </p>
    <h3>"Setting a wall"</h3>
    <ul>
      <li>
        "On My wall, “Start from” copies any of the seven, with your rig there. “Change the wall” sets its title, hint, anchors, bags, gear and forecast."
      </li>
      <li>
        "Drag the anchors and the platform, or use the arrow keys on them, with Shift for small steps. Your rig stays tied, except to an anchor or a bag that you remove."
      </li>
      <li>
        "Any change clears the wall's stars, except to its title, hint or bags' names. Undo brings them back."
      </li>
      <li>
        "Once it has three stars, Share copies a link that dares a friend. The rig that last earned them goes along as the guidebook's."
      </li>
      <li>
        "A link like that opens under Friend's wall, which keeps the last one. Open an earlier link again to get back your rig and stars there."
      </li>
    </ul>
    <h3>"Keys"</h3>
    <shortcuts.Sheet commands={keys.commands}/>
  </Dialog>
}
