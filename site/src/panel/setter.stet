// The controls with which the player sets a wall of their own.
import icons { Icon }
import unicode
import widgets/menus
import ../rules/wall { Anchor, Bag, Gear }
import ../rules/walls { Level }
import ../rules/words
import ../state/workshop { change_wall }
import ./parts { ListHeading, RemoveButton, UndoButtons }

pub view SetterBar() {
  <div class="setter-bar">
    <button class="small" on.click={workshop.set_form_open(not workshop.is_form_open)}>
      if workshop.is_form_open {
        <Icon name={icons.check}/>"Done"
      } else {
        <Icon name={icons.pencil}/>"Change the wall"
      }
    </button>
    <StartFrom/>
    if workshop.is_form_open { <span class="end"><UndoButtons/></span> }
  </div>
}

view StartFrom() {
  <menus.Menu class="small">
    view label() { "Start from"<Icon name={icons.chevron_down}/> }
    for level in Level.all {
      <menus.MenuItem on.click={workshop.start_from(level)}>{level.wall().title}</menus.MenuItem>
    }
  </menus.Menu>
}

// A field goes back to the wall's value if what was typed is refused.
pub view Setter() {
  <section class="setter">
    <label>
      "Title"
      <input value={workshop.wall.title} on.change={change_wall(:title(unicode.trim(value)))}/>
    </label>
    <label>
      "Hint"
      <textarea
        placeholder="Optional"
        value={workshop.wall.hint}
        on.change={change_wall(:hint(unicode.trim(value)))}
      ></textarea>
    </label>
  </section>
  <section class="setter">
    <ListHeading title="Anchors" button="Add an anchor" on.add={change_wall(:add_anchor)}/>
    <ul tabindex="-1" aria-label="Anchors">
      for index, anchor in workshop.wall.anchors key index {
        <AnchorRow index={index} anchor={anchor}/>
      }
    </ul>
  </section>
  <section class="setter">
    <ListHeading title="Bags" button="Add a bag" on.add={change_wall(:add_bag)}/>
    <ul tabindex="-1" aria-label="Bags">
      for index, bag in workshop.wall.bags key index { <BagRow index={index} bag={bag}/> }
    </ul>
    if workshop.wall.bags.is_empty() { <p class="muted">"There's no luggage tonight."</p> }
  </section>
  <section class="setter">
    <h3>"Gear"</h3>
    <div class="gear">
      <label>
        "Straps"
        <input
          type="number"
          aria-label="Number of straps"
          value={Int(workshop.wall.straps)}
          on.change={change_wall(:straps(value))}
        />
      </label>
      <label>
        "Rings"
        <input
          type="number"
          aria-label="Number of rings"
          value={Int(workshop.wall.rings)}
          on.change={change_wall(:rings(value))}
        />
      </label>
    </div>
  </section>
}

type Kilonewtons = Decimal(2)

view AnchorRow(index: Int, anchor: Anchor) {
  letter = words.anchor_letter(index)

  <li>
    <strong class="letter">{letter}</strong>
    <select
      aria-label="Kind of anchor {letter}"
      value={anchor.gear}
      on.change={change_wall(:kind(index, value))}
    >
      for gear in Gear.all {
        <option value={gear.name}>{words.capitalized(gear.label)}</option>
      }
    </select>
    <span class="input">
      <input
        type="number"
        step="0.05"
        aria-label="Rating of anchor {letter}"
        value={Kilonewtons.units(anchor.rating / 10)}
        on.change={rate(index, value)}
      />
      <span>"kN"</span>
    </span>
    <RemoveButton name="anchor {letter}" on.remove={change_wall(:remove_anchor(index))}/>
  </li>
}

fn rate(anchor: Int, rating: Kilonewtons) {
  newtons = rating.units.checked_mul(10) else return workshop.refuse_change(:rating)
  change_wall(:rating(anchor, newtons))
}

view BagRow(index: Int, bag: Bag) {
  <li>
    <input
      aria-label="Name of bag {index + 1}"
      value={bag.name}
      on.change={change_wall(:name(index, unicode.trim(value)))}
    />
    <span class="input">
      <input
        type="number"
        aria-label="Weight of bag {index + 1}"
        value={bag.kilograms}
        on.change={change_wall(:weight(index, value))}
      />
      <span>"kg"</span>
    </span>
    <RemoveButton name="bag {index + 1}" on.remove={change_wall(:remove_bag(index))}/>
  </li>
}
