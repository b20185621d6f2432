test "the view is centered on the paper, with room round its longer side" {
  expect Camera.framing([point(-100, -100), point(0, 100)]).view_box()
    == "-172.00 -122.00 244.00 244.00"
  expect Camera.framing([point(0, 0), point(2, 2)]).radius == least_radius
}

test "the shorter side of a picture sets its scale" {
  camera = Camera { center: point(10, 20), radius: 100.0 }
  expect camera.point_under(point(400, 0), point(800, 400)) == point(10, -80)
  expect camera.point_under(point(0, 400), point(400, 800)) == point(-90, 20)
}
