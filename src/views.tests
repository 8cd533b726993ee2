import ./clay { Outline }

fn eye_on(place: Vector) -> Vector { right.scale(place.dot(right)) + up.scale(place.dot(up)) }

test "a ray meets the surface that it's aimed at" {
  (outline, point, normal) = each(
    (Outline.block, vec3(0.3, -0.5, -1.0), vec3(0.0, 0.0, -1.0)),
    (Outline.block, vec3(-0.9, 1.0, 0.8), vec3(0.0, 1.0, 0.0)),
    (Outline.block, vec3(1.0, -0.9, 0.2), vec3(1.0, 0.0, 0.0)),
    (Outline.log, vec3(-0.6, -0.7, -1.0), vec3(0.0, 0.0, -1.0)),
    (Outline.log, vec3(0.6, 0.8, 0.9), vec3(0.6, 0.8, 0.0)),
  )

  shape = Shape { outline, size: vec3(20.0, 20.0, 90.0) }
  hit = enter(shape, eye_on(point.times(shape.size).scale(0.5))) else panic("it missed")
  expect (hit.point - point).length() < 1e-9 and (hit.normal - normal).length() < 1e-9
}

test "a ray that passes a piece misses it" {
  shape = Shape { outline: each(Outline.all), size: vec3(20.0, 20.0, 90.0) }
  expect enter(shape, eye_on(each(vec3(0.0, -10.1, -45.0).scale(1.2), vec3(10.0, 10.0, 46.0))))
    is none
}

test "the piece in front hides the one behind" {
  var clay = Clay.new()
  front = clay.slab(0, vec3(20.0, 20.0, 20.0))
  back = clay.slab(1, vec3(20.0, 20.0, 20.0))
  row = set_out(clay, [front, back], :length)
  expect row[1].middle == vec3(0.0, 0.0, 42.0)
  expect nearest_hit(row, eye_on(vec3(-9.0, -9.0, 32.0))) is some((hider, _)) and hider == front
  expect nearest_hit(row, eye_on(vec3(9.0, 9.0, 32.0))) is some((seen, _)) and seen == back
}
