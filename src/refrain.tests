test "refrains may touch, but not overlap or take every note" {
  var refrains = Refrains.new(4)
  refrains.add(Refrain { start: 1, end: 3 })
  expect refrains.refusal(Refrain { start: 2, end: 4 }) == :overlaps
  refrains.add(Refrain { start: 3, end: 4 })
  expect refrains.refusal(Refrain { start: 0, end: 1 }) == :no_own_notes
  expect List.filled_by(4, note => refrains.is_edge(note)) == [true, true, false, true]
}
