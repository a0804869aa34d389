const steep = Rod { direction: :left, angle: 60 }
const shallow = Rod { direction: :right, angle: 35 }

test "a pattern finds and lists its rods" {
  var pattern = Pattern([2, 1])
  pattern.add_row(Row { tier: 2, cells: [none, steep] })
  pattern.add_row(Row { tier: 1, cells: [shallow, none] })

  expect pattern.rod_at(1, 2) == steep
  expect pattern.rod_at(1, 1) is none
  expect pattern.rod_at(3, 1) is none
  expect pattern.rod_at(1, 3) is none
  expect pattern.lashings()
    == [Lashing { stack: 1, tier: 2, rod: steep }, Lashing { stack: 2, tier: 1, rod: shallow }]
}

test "a container can't be given a second cell" {
  expect Pattern([2, 1, 2]) fails RepeatedStack { stack: 2 }

  var pattern = Pattern([1])
  pattern.add_row(Row { tier: 1, cells: [steep] })
  expect pattern.add_row(Row { tier: 1, cells: [steep] }) fails :repeated_tier
  expect pattern.add_row(Row { tier: 2, cells: [steep, steep] }) fails :wrong_width
  expect pattern.lashings().size == 1
}
