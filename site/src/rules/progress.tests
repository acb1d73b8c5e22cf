test "a saved rig that doesn't fit its wall is set aside, and the other walls keep theirs" {
  var progress = Progress {}
  for level in [Level.pitons, :summit] { progress.rigs[level] = guidebook.solution(:pitons) }
  expect progress.rig_for(:pitons) == guidebook.solution(:pitons)
  expect progress.rig_for(:summit) == guidebook.first_rig(:summit)
}
