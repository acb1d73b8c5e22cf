import ../rules/guidebook
import ../rules/night { Night }
import ../rules/walls { Level }

test "in every wall's solution, no tag covers another" {
  level = each(Level.all)
  dusk = Night(level.wall(), guidebook.solution(level)).picture()
  var placed = List<Vector>()
  for index, perch in perches(dusk) {
    tag = perch.on(dusk.straps[index])
    expect placed.all(other => (other.x - tag.x).abs() >= 66.0 or (other.y - tag.y).abs() >= 20.0)
    placed.push(tag)
  }
}
