fn at(x: F64, y: F64) -> Vector { Vector { x, y } }

test "it's stormy inside a cloud, along a rift and round its ends, and nowhere else" {
  cloud = Storm { shape: :cloud, from: at(0.0, 0.0), to: at(0.0, 0.0), radius: 100.0 }
  rift = Storm { shape: :rift, from: at(500.0, 0.0), to: at(900.0, 300.0), radius: 50.0 }
  night = Night { title: "", herdsman: Vector {}, storms: [cloud, rift], seconds_until_dawn: 9 }

  // Each pair is just inside an edge and just outside it.
  edges = [
    (at(-60.0, 79.0), at(-60.0, 81.0)),
    (at(671.0, 189.0), at(669.0, 191.0)),
    (at(729.0, 111.0), at(731.0, 109.0)),
    (at(461.0, -29.0), at(459.0, -31.0)),
    (at(939.0, 329.0), at(941.0, 331.0)),
  ]

  for (inside, outside) in edges {
    expect night.is_stormy_at(inside) and not night.is_stormy_at(outside)
  }
}
