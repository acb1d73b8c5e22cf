// The events that a wall's night will bring.
import icons { Icon }
import ../rules/wall { Cue, Happening }
import ../rules/words
import ../state/workshop

pub view Forecast() {
  <section>
    <h3>"Tonight's forecast"</h3>
    <ol class="events forecast">
      for index, cue in workshop.wall.cues key index {
        <li class.overloaded={cue.happening == :bolt_goes}><CueLine cue={cue}/></li>
      }
    </ol>
  </section>
}

pub view CueLine(cue: Cue) {
  <time>"{words.clock(cue.minute)} "</time>
  <CueIcon happening={cue.happening}/>
  {words.forecast(cue.happening)}
}

pub view CueIcon(happening: Happening) {
  <span class="cue-icon" class.overloaded={happening == :bolt_goes}>
    match happening {
      :roll(_, _) => <Icon name={icons.rotate_cw}/>
      :tea(_, _) => <Icon name={icons.coffee}/>
      :gust(_) => <Icon name={icons.wind}/>
      :goat_arrives(_) | :goat_leaves => <Icon name={icons.paw_print}/>
      :bolt_goes => <Icon name={icons.zap}/>
    }
  </span>
}
