import test_tabs { css, open_tab }
import ../player { sleep_until_dawn }
import ../rules/vector { Vector }

expect stretches_seen_by(Camera {}) == [0]
expect stretches_seen_by(Camera { zoom: 0.4, shift: Vector { y: 10.0 } }) == [-1, 0, 1, 2]

test "an edge runs on through each stretch from where it left the one before" {
  expect continued([(1, 0), (2, 100), (3, 600)], [-1, 0, 1])
    == [(3, -600), (2, -100), (1, 0), (1, 0), (2, 100), (3, 600), (3, 600), (2, 1100), (1, 1200)]
}

test "at Bo's dawn, no band of the cliff ends inside the picture, where it would leave a seam"
    with test_tabs {
  tab = open_tab("/")
  tab.resize(each(1280, 390), 800)
  sleep_until_dawn(tab)
  (stage, shapes) = (tab.bounding_box(css(".stage")), tab.bounding_boxes(css(".cliff > path")))
  expect shapes.size >= bands.size
  for shape in shapes {
    expect shape.y <= stage.y + 0.01 and shape.y + shape.height >= stage.y + stage.height
  }
}
