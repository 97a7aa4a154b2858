test "standing employers differ only if some name lacks them, under any of their spellings" {
  var roster = people([:unasked, :unasked, :unasked])
  for employer in ["Acme", "Acme Inc", "Zed"] { _ = roster.add(employer, :employer) }
  for (id, employer) in [(0, 3), (1, 4), (1, 5), (2, 3)] {
    roster.add_standing_employer(id, employer)
  }

  expect roster.uneven_employers([0, 2]).keys() == []
  expect roster.uneven_employers([0, 1]).keys() == [3, 4, 5]
  expect roster.join(3, 4)
  expect roster.uneven_employers([0, 1, 2]).keys() == [5]
}
