import ./picture/scene { Scene }
import ./picture/scenery
import ./rules/guidebook
import ./rules/night { Night }
import ./rules/plan
import ./rules/walls { Level }

view Page() {
  live wall = Level.slab.wall()
  live rig = guidebook.first_rig(:slab)

  <main class="dark">
    <svg
      class="stage"
      viewBox="0 0 {scenery.width} {scenery.height}"
      role="img"
      aria-label="The camp"
    >
      <scenery.Scenery minute={0.0}/>
      <Scene
        wall={@wall}
        frame={plan.picture(@wall, @rig, Night(@wall, @rig).picture())}
        is_awake={true}
      />
    </svg>
  </main>
}
