// Specks of light that fly up from her steps and from the stars that she gathers.
import math { tau }
import ./crossing { Event }
import ./ticks
import ./vector { Vector, toward }

// `life` runs down from 1 to 0.
pub data Spark { position: Vector, velocity: Vector, size: F64, life: F64 = 1.0 }

pub fn kindled_by(event: Event) -> List<Spark> {
  match event {
    :stepped(place) => burst(place, 2, 45.0, 4.0)
    :landed(place) => burst(place, 12, 150.0, 6.0)
    :gathered(place) => burst(place, 30, 330.0, 10.0)
    else => []
  }
}

fn burst(position: Vector, count: Size, speed: F64, size: F64) -> List<Spark> {
  List.filled_by(count, i => {
    angle = F64(i) / F64(count) * tau + position.x
    Spark { position, velocity: toward(angle) * (speed * (1.0 - F64(i % 3) * 0.27)), size }
  })
}

// One tick. A spark lasts for a second.
pub fn burn(edit sparks: List<Spark>) {
  for edit spark in sparks {
    spark.position = spark.position + spark.velocity * ticks.length
    spark.velocity = spark.velocity * 0.96
    spark.life -= ticks.length
  }

  sparks.retain(spark => spark.life > 0.0)
}

test "sparks burn out" {
  var sparks = kindled_by(:gathered(Vector {}))
  for _ in 0..59 { burn(edit sparks) }
  expect sparks.size == 30
  for _ in 0..2 { burn(edit sparks) }
  expect sparks.is_empty()
}
