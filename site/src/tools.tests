test "a touch covers the cell under it, or the four nearest for a wide tool" {
  point = vec2(10.9, 16.2)
  expect Tool.curb.reach(point, point) == [block.place(10, 16)]
  expect Tool.hollow.reach(point, point)
    == [block.place(10, 15), block.place(11, 15), block.place(10, 16), block.place(11, 16)]
}

test "a stroke leaves no gap for water to get through" (a: u8, b: u8, c: u8, d: u8) {
  scale = vec2(0.2, 0.14)
  places = Tool.curb.reach(vec2(F32(a), F32(b)) * scale + 0.1, vec2(F32(c), F32(d)) * scale + 0.1)
  expect not places.is_empty()
  for k in 1..places.size {
    expect (block.center(places[k]) - block.center(places[k - 1])).max_abs_component() == 1
  }
}

expect Tool.lift.reach(vec2(-9, -9), vec2(-5, 70)).is_empty()
expect Tool.all.filter(tool => tool.builds_along_a_drag()) == [:curb, :lift, :hollow, :restore]
