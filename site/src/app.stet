import widgets/toasts
import widgets/tooltips
import ./panel/bench { Bench }
import ./picture/scene { Scene }
import ./picture/scenery
import ./state/workshop

view Page() {
  <div class="dark game">
    <header class="masthead"><h1>"A Night on the Wall"</h1></header>
    <main>
      <div class="theater">
        <div class="viewport">
          <svg
            class="stage"
            viewBox="0 0 {scenery.width} {scenery.height}"
            role="img"
            aria-label="The camp"
          >
            <scenery.Scenery minute={0.0}/>
            <Scene
              wall={workshop.wall}
              frame={workshop.planned}
              is_awake={true}
              selected={workshop.selected}
            />
          </svg>
        </div>
      </div>
      <aside class="panel"><Bench/></aside>
    </main>
    <toasts.ToastList/>
    <tooltips.Tooltips/>
  </div>
}
