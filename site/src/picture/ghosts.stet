// Outlines of where the platform and the bags will come to rest, if that's far from the plan.
import ../state/hand
import ../state/workshop
import ./figures { placement }

pub view Ghosts() {
  live dusk = workshop.dusk
  live shift = (@dusk.platform.position - workshop.planned.platform.position).length()

  if not workshop.untied.has(:eye(:middle))
      and (@shift > 20.0 or @dusk.platform.angle.abs() > 3.0) {
    <g class="ghost-platform outline" transform={placement(@dusk.platform)}>
      <rect x="-124" y="-5" width="248" height="10" rx="5"/>
      <text x="-122" y="22">"will hang here"</text>
    </g>
  }
  for index, bag in @dusk.bags key index {
    if workshop.untied.has(:bag(index)) { continue }
    if (bag.position - hand.position_of(:bag(index))).length() > 25.0 {
      <g class="outline" transform={placement(bag)}>
        <rect x="-28" y="16" width="56" height="58" rx="13"/>
      </g>
    }
  }
}
