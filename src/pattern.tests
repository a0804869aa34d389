const steep = Cell { left: 60 }
const crossed = Cell { left: 40, right: 35 }

test "a pattern finds and lists its rods" {
  var pattern = Pattern([2, 1])
  pattern.add_row(Row { tier: 2, cells: [Cell {}, steep] })
  pattern.add_row(Row { tier: 1, cells: [crossed, Cell {}] })

  expect pattern.cell_at(1, 2) == steep
  expect pattern.cell_at(2, 1) == crossed
  expect pattern.cell_at(1, 1) == Cell {}
  expect pattern.cell_at(3, 1) == Cell {}
  expect pattern.cell_at(1, 3) == Cell {}
  expect pattern.lashings() == [
    Lashing { stack: 1, tier: 2, rod: Rod { direction: :left, angle: 60 } },
    Lashing { stack: 2, tier: 1, rod: Rod { direction: :left, angle: 40 } },
    Lashing { stack: 2, tier: 1, rod: Rod { direction: :right, angle: 35 } },
  ]
}

test "a container can't be given a second cell" {
  expect Pattern([2, 1, 2]) fails RepeatedStack { stack: 2 }

  var pattern = Pattern([1])
  pattern.add_row(Row { tier: 1, cells: [steep] })
  expect pattern.add_row(Row { tier: 1, cells: [steep] }) fails :repeated_tier
  expect pattern.add_row(Row { tier: 2, cells: [steep, steep] }) fails :wrong_width
  expect pattern.lashings().size == 1
}
