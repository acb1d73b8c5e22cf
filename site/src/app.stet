import ./picture/figures
import ./picture/scenery
import ./rules/guidebook
import ./rules/night { Night }
import ./rules/walls { Level }

view Page() {
  live wall = Level.goat.wall()
  live frame = Night(@wall, guidebook.solution(:goat)).picture()

  <main class="dark">
    <svg
      class="stage"
      viewBox="0 0 {scenery.width} {scenery.height}"
      role="img"
      aria-label="The camp"
    >
      <scenery.Scenery minute={0.0}/>
      for index, anchor in @wall.anchors key index { <scenery.Crack anchor={anchor}/> }
      for index, placed in @frame.bags key index {
        <g transform={figures.placement(placed)}><figures.Luggage bag={@wall.bags[index]}/></g>
      }
      <figures.Platform
        placed={@frame.platform}
        poses={@frame.poses}
        is_awake={true}
        is_alarmed={false}
      />
      <figures.Teapot placed={@frame.teapot}/>
    </svg>
  </main>
}
