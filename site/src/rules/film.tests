import ./guidebook
import ./walls { Level }

test "no load that's shown during a night is more than the morning's worst" {
  level = each(Level.all)
  film = Film(level.wall(), each(guidebook.solution(level), guidebook.first_rig(level)))
  expect film.frames.size == 8 * 60 * 4 + 1
  for index, peak in film.morning.strap_peaks {
    expect film.frames.all(frame => frame.straps[index].webbing.tension <= peak.load)
    expect film.load_history(index, 60).max() == peak.load
  }
}
