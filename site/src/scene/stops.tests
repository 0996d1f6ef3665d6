fn written(stops: [Point]) -> List<Text> {
  stops.map(stop => "{stop.x.to_fixed(2)} {stop.y.to_fixed(2)}")
}

test "sliding left and down, a rectangle rests in a corner, or right of or above an obstacle" {
  (corner, opposite) = (Point { x: 5.0, y: 95.0 }, Point { x: 95.0, y: 5.0 })
  slider = Slider { width: 10.0, height: 10.0, corner, opposite, heading: :left_and_down }
  stops = slider.stops([Area { x: 40.0, y: 40.0, width: 20.0, height: 20.0 }])
  expect written(stops) == [
    "5.00 95.00", "95.00 95.00", "65.01 95.00",
    "5.00 5.00", "95.00 5.00", "65.01 5.00",
    "5.00 34.99", "95.00 34.99", "65.01 34.99",
  ]
}

test "sliding any way, it rests on either side, stays in its room, and the nearest stop is first" {
  room = Area { x: 0.0, y: 0.0, width: 100.0, height: 20.0 }
  post = Area { x: 40.0, y: 0.0, width: 20.0, height: 20.0 }
  moving = Area { x: 25.0, y: 0.0, width: 10.0, height: 10.0 }
  expect written(nearest_stops(moving, room, [post])) == [
    "34.99 5.00", "34.99 15.00", "5.00 5.00", "5.00 15.00",
    "65.01 5.00", "65.01 15.00", "95.00 5.00", "95.00 15.00",
  ]
  expect nearest_stops(Area { ..moving, height: 21.0 }, room, [post]).is_empty()
}
