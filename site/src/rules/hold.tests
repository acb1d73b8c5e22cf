test "an anchor holds exactly its rating, and stays out once it's ripped" {
  var hold = Hold(1500.0)
  hold.bear(1500.0)
  hold.let_go_if_weak()
  expect hold.is_holding()
  hold.bear(1500.5)
  hold.bear(0.0)
  hold.bear(9000.0)
  expect hold.grip == :ripped(1500.5)
}

test "the weak bolt lets go under no load at all" {
  var hold = Hold(1500.0, is_weak: true)
  hold.let_go_if_weak()
  expect hold.grip == :let_go
}

test "the weak bolt can be ripped out before its hour" {
  var hold = Hold(1500.0, is_weak: true)
  hold.bear(1600.0)
  hold.let_go_if_weak()
  expect hold.grip == :ripped(1600.0)
}
