fn is_near(a: Vec2, b: Vec2) -> Bool { (a - b).length() < 0.01 }

test "a wide canvas shows the whole block in its middle" {
  camera = Viewport { width: 740.0, height: 360.0 }.camera()
  expect is_near(camera.top_left, vec2(-10, 0)) and is_near(camera.size, vec2(74, 36))
}

test "zooming keeps the point that's under the pointer" {
  var viewport = Viewport { width: 540.0, height: 360.0 }
  viewport.follow(Motion { x: 300.0, y: 100.0, scale: 2.0 })
  expect is_near(viewport.point_at(300.0, 100.0), vec2(30, 10))
  expect is_near(viewport.camera().size, vec2(27, 18))
  expect (viewport.meters(40.0) - 2).abs() < 0.01
  (x, y) = viewport.pixel_of(vec2(31, 12))
  expect (x.round(), y.round()) == (320.0, 140.0)
}

test "a point is brought just into view, and one that's there already moves nothing" {
  var viewport = Viewport { width: 540.0, height: 360.0 }
  viewport.follow(Motion { x: 270.0, y: 180.0, scale: 2.0 })
  viewport.bring_into_view(vec2(20, 22))
  expect is_near(viewport.middle(), vec2(27, 18))
  viewport.bring_into_view(vec2(10, 22))
  expect is_near(viewport.camera().top_left, vec2(7, 9))
  viewport.bring_into_view(vec2(53.4, 0.4))
  expect is_near(viewport.camera().top_left, vec2(27, 0))
}
