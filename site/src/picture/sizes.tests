import test_tabs { css, open_tab }

expect (right_limit, handle_clearance, grip_clearance) == (625.0, 42.0, 46.0)

test "style.css crops the picture in the same windows, and by as much, as the code allows for"
    with test_tabs {
  tab = open_tab("/")
  for (window, expected) in [(widest_phone, width_on_phone), (widest_phone + 1, picture_width)] {
    tab.resize(window, 800)
    share = tab.bounding_box(css(".viewport")).width / tab.bounding_box(css(".stage")).width
    expect (share * picture_width).is_near(expected, 0.1)
  }
}
