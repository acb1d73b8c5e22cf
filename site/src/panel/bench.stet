// The panel beside the picture while the camp is being rigged.
import icons { Icon }
import ../rules/draft { Lender }
import ../rules/guidebook
import ../state/friends
import ../state/workshop
import ./forecast { Forecast }
import ./forecaster { Forecaster }
import ./parts { UndoButtons }
import ./setter { Setter, SetterBar }
import ./strap_list { StrapList }

pub view Story() {
  <section>
    <p class="eyebrow">
      match workshop.venue {
        :night(level) => "Night {Int(level) + 1}"
        :mine => "Set by you"
        :friends => "Friend's wall"
      }
    </p>
    <h2>{workshop.wall.title}</h2>
    if not workshop.wall.story.is_empty() { <p>{workshop.wall.story}</p> }
    <p class="muted">
      "Get the sleepers, their luggage and the teapot to dawn, and overload no anchor."
    </p>
  </section>
}

pub view Bench() {
  if not workshop.is_form_open { <Story/> }
  if workshop.venue == :mine { <SetterBar/> }
  if workshop.is_form_open { <Setter/><Forecaster/> }
  <section>
    <RigHeading/>
    <StrapList/>
  </section>
  if not workshop.is_form_open {
    <Hint key={workshop.venue}/>
    <Forecast/>
  }
}

view Hint() {
  live solution = match workshop.venue {
    :night(level) => some(guidebook.solution(level))
    :mine => none
    :friends => friends.current?.guide
  }

  if not workshop.wall.hint.is_empty() or @solution is not none {
    <details>
      <summary>"Need a hint?"</summary>
      <p>
        if workshop.wall.hint.is_empty() {
          "Your friend left no hint."
        } else {
          {workshop.wall.hint}
        }
      </p>
      if @solution is some(rig) {
        <button class="small" on.click={workshop.borrow(rig, :guidebook)}>
          "Show me a rig that holds"
        </button>
      }
    </details>
  }
}

table rig_title(lender: Lender?) -> Str {
  none             => "Your rig"
  some(:guidebook) => "The guidebook's rig"
  some(:friend)    => "A friend's rig"
}

view RigHeading() {
  live straps = workshop.rig.spare_straps().with_noun("strap", "straps")
  live rings = workshop.rig.spare_rings().with_noun("ring", "rings")

  <header class="rig-heading">
    <h3>{rig_title(workshop.draft.lender())}</h3>
    if not workshop.is_form_open { <UndoButtons/> }
    <button
      class="ghost icon small"
      aria-label="Untie everything"
      data-tip="Untie everything"
      disabled={workshop.rig.straps.is_empty()}
      on.click={workshop.untie_everything()}
    >
      <Icon name={icons.trash_2}/>
    </button>
  </header>
  <div class="rig-status">
    <span class="spares muted">
      if workshop.wall.rings > 0 { "{@straps} and {@rings} left" } else { "{@straps} left" }
    </span>
    if workshop.is_borrowed {
      <button class="small" on.click={workshop.give_back()}>"Back to my rig"</button>
    }
  </div>
}
