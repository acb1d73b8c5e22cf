// The forecast of the wall that's being set, and the dialog in which one event is written.
import widgets/dialog { Dialog }
import ../rules/limits { last_mark, mark_minutes }
import ../rules/wall { Cue, Happening, Rider }
import ../rules/words
import ../state/workshop { change_wall }
import ./forecast { CueLine }
import ./parts { ListHeading, RemoveButton }

type Writing = new | changing(Cue)

pub view Forecaster() {
  var writing: Writing? = none

  <section class="setter">
    <ListHeading title="Forecast" button="Add an event" on.add={@writing = :new}/>
    <ol class="events forecast" tabindex="-1" aria-label="Forecast">
      for index, cue in workshop.wall.cues key index {
        name = "{words.clock(cue.minute)} {words.forecast(cue.happening)}"
        <li class.overloaded={cue.happening == :bolt_goes}>
          <button
            class="plain event-row"
            aria-label="Change {name}"
            on.click={@writing = :changing(cue)}
          >
            <CueLine cue={cue}/>
          </button>
          <RemoveButton name={name} on.remove={change_wall(:forecast(cue, none))}/>
        </li>
      }
    </ol>
    <p class="muted">"Press an event to change it."</p>
  </section>
  if @writing is some(writing) {
    <EventDialog
      was={if writing is :changing(cue) { some(cue) } else { none }}
      on.close={@writing = none}
    />
  }
}

table Kind     | label: Str {
  roll         | "A roll"
  tea          | "Tea"
  gust         | "A gust"
  goat_arrives | "The goat arrives"
  goat_leaves  | "The goat leaves"
  bolt_goes    | "The weak bolt goes"
}

// An event as its form holds it, with a value for every field, whether or not its kind has one.
data Fields {
  minute: Int = 120,
  kind: Kind = :roll,
  rider: Rider = :ada,
  place: Int = 50,
  newtons: Int = 100,
}

fn Fields.of(cue: Cue) -> Fields {
  minute = cue.minute
  match cue.happening {
    :roll(rider, place) => Fields { minute, kind: :roll, rider, place }
    :tea(rider, place) => Fields { minute, kind: :tea, rider, place }
    :gust(newtons) => Fields { minute, kind: :gust, newtons }
    :goat_arrives(place) => Fields { minute, kind: :goat_arrives, place }
    :goat_leaves => Fields { minute, kind: :goat_leaves }
    :bolt_goes => Fields { minute, kind: :bolt_goes }
  }
}

fn Fields.happening(self) -> Happening {
  match @kind {
    :roll => :roll(@rider, @place)
    :tea => :tea(@rider, @place)
    :gust => :gust(@newtons)
    :goat_arrives => :goat_arrives(@place)
    :goat_leaves => :goat_leaves
    :bolt_goes => :bolt_goes
  }
}

// It stays open if the event is refused, so that it can be put right.
view EventDialog(was: Cue?, on.close) {
  var fields = was.map(cue => Fields.of(cue)) else Fields {}

  fn save() {
    cue = Cue { minute: @fields.minute, happening: @fields.happening() }
    if change_wall(:forecast(was, cue)) { on.close() }
  }

  <Dialog aria-label="Event" on.close={on.close()}>
    <form on.submit={save()}>
      <h2>
        if was is none { "Add an event" } else { "Change the event" }
      </h2>
      <label>
        "What"
        <select value={edit @fields.kind}>
          for kind in Kind.all { <option value={kind.name}>{kind.label}</option> }
        </select>
      </label>
      <label>
        "When"
        <select value={edit @fields.minute}>
          for minute in mark_minutes..=last_mark by mark_minutes {
            <option value="{minute}">{words.clock(minute)}</option>
          }
        </select>
      </label>
      if @fields.kind is :roll | :tea {
        <label>
          "Who"
          <select value={edit @fields.rider}>
            for rider in [Rider.ada, Rider.bo] { <option value={rider.name}>{rider.label}</option> }
          </select>
        </label>
      }
      if @fields.kind is :roll | :tea | :goat_arrives {
        <label>
          "Where"
          <input type="number" aria-label="Where" required value={edit @fields.place}/>
          <small>"Centimeters from the middle: -100 is far left, and 100 far right."</small>
        </label>
      }
      if @fields.kind == :gust {
        <label>
          "Force"
          <input type="number" aria-label="Force" required value={edit @fields.newtons}/>
          <small>"Newtons on each bag: -500 blows left first, and 500 right."</small>
        </label>
      }
      <footer>
        <button type="button" on.click={on.close()}>"Cancel"</button>
        <button class="primary">"Save"</button>
      </footer>
    </form>
  </Dialog>
}
