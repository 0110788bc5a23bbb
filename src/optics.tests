import ./testing/sampling { expect_chance }

const up: Vector = vec3(0.0, 0.0, 1.0)
const level: Vector = vec3(1.0, 0.0, 0.0)

type Incidence = Int where 0 <= it < 90

fn falling(degrees: F64) -> Vector {
  vec3(degrees.to_radians().sin(), 0.0, -degrees.to_radians().cos())
}

test "glass reflects the shares that the textbooks give" {
  (degrees, ratio, share) = each(
    (0.0, 1.0 / 1.5, 0.04),
    (60.0, 1.0 / 1.5, 0.0892),
    (80.0, 1.0 / 1.5, 0.3877),
    (40.0, 1.5, 0.2453),
    (41.9, 1.5, 1.0),  // just past the critical angle
    (70.0, 1.0, 0.0),
  )
  expect_chance(
    share,
    (edit rng) => meet_boundary(falling(degrees), up, ratio, edit rng) is :reflected(_),
  )
}

test "a ray is mirrored, or bent by Snell's law" (degrees: Incidence, is_leaving: Bool, seed: u32) {
  var rng = random.new(seed)
  ray = falling(F64(degrees))
  ratio = if is_leaving { 1.58 } else { 1.0 / 1.58 }
  match meet_boundary(ray, up, ratio, edit rng) {
    :reflected(out) => expect (out - vec3(ray.x, 0.0, -ray.z)).length() < 1e-12
    :refracted(out) => {
      expect out.x.is_near(ratio * ray.x, 1e-12) and out.y == 0.0 and out.z < 0.0
      expect out.length().is_near(1.0, 1e-12)
    }
  }
}

test "a flash is equally bright in every direction" {
  pole = each(up, -up, falling(90.0), vec3(0.0, -0.6, 0.8))
  expect_chance(0.25, (edit rng) => any_direction(edit rng).dot(pole) > 0.5)
}

test "a matte surface sends three quarters of its light within 60 degrees of its normal" {
  normal = each(up, falling(90.0))
  expect_chance(0.75, (edit rng) => scatter(normal, edit rng).dot(normal) > 0.5)
  expect_chance(1.0, (edit rng) => scatter(normal, edit rng).dot(normal) > 0.0)
}

test "facets have Gaussian slopes" {
  // In two dimensions, 1/e of them are steeper than the root mean square.
  expect_chance(0.3679, (edit rng) => {
    wall = Groove.enter(-up, up, level, 0.2, edit rng).facet()
    wall.xy().length() / wall.z > 0.2
  })
}

test "grooves run in every direction alike" {
  toward = each(level, vec3(0.0, 1.0, 0.0), vec3(-0.6, 0.8, 0.0))
  expect_chance(1.0 / 3.0, (edit rng) => {
    Groove.enter(-up, up, level, 0.2, edit rng).uphill.dot(toward) > 0.5
  })
}

test "rays enter a groove evenly across its mouth" {
  ray = falling(each(0.0, 45.0, 80.0))
  for (mark, share) in [(-1.0, 0.0), (-0.5, 0.25), (0.5, 0.75), (1.0, 1.0)] {
    expect_chance(share, (edit rng) => {
      // Follow the ray back to the mouth, which runs from -1 to 1 with the trough at 0.
      groove = Groove.enter(ray, up, level, 1.0, edit rng)
      path = groove.slope * (1.0 - groove.height) / -ray.z
      entry = groove.height - path * ray.dot(groove.uphill)
      (if groove.uphill.x > 0.0 { entry } else { -entry }) < mark
    })
  }
}

test "a ray only meets facets that face it" (degrees: Incidence, slope: u8, seed: u32) {
  var rng = random.new(seed)
  ray = falling(F64(degrees))
  wall = Groove.enter(ray, up, level, F64(slope) / 255.0, edit rng).facet()
  expect wall.dot(ray) < 0.0 and wall.z > 0.0 and wall.length().is_near(1.0, 1e-12)
}

test "a right-angled groove sends a ray back by way of both its walls" {
  first = Groove { normal: up, uphill: level, slope: 1.0, height: 0.25 }
  across = reflect(-up, first.facet())
  second = first.opposite(across) else panic("a level ray meets the opposite wall")
  back = reflect(across, second.facet())
  expect second.height.is_near(0.25, 1e-12) and (back - up).length() < 1e-12
  expect second.opposite(back) is none

  // The opposite ridge is 1.25 away and 0.75 up.
  expect first.opposite(vec3(-1.25, 0.0, 0.74) / 1.458) is not none
  expect first.opposite(vec3(-1.25, 0.0, 0.76) / 1.458) is none
}
