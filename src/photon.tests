// Each detector here is simple enough that optics gives its answer as a formula.
import ./detector { Plastic, Roughness }
import ./geometry { Bar, Extent, Patch }
import ./layout { Fraction, Layout, RefractiveIndex }
import ./testing/sampling { expect_chance }

const cube = Bar { length_mm: 10, width_mm: 10, thickness_mm: 10 }
const rod = Bar { length_mm: 100, width_mm: 10, thickness_mm: 10 }

const clear = Plastic {
  absorption_length_mm: 1_000_000_000_000,
  refractive_index: 1.5,
  decay_time_ns: 0,
}

// The share of a flash that meets one face within the critical angle, at an index of 1.5.
const escape_cone = 0.127322

fn smooth(covering: Covering, reflectivity: Fraction = 0.0) -> Finish {
  Finish { roughness_deg: 0.0, covering, reflectivity }
}

// A square sensor in the corner of a face, which takes in all the light that meets it.
fn window(face: Face, side: Extent = 10) -> Sensor {
  span = Span { from: 0, to: side }
  Sensor {
    name: face.name,
    patch: Patch { face, u: span, v: span },
    efficiency: 1.0,
    coupling_index: 1.5,
  }
}

fn built(bar: Bar, finish: Finish, sensors: [Sensor], plastic: Plastic = clear) -> Tracer {
  Tracer(Detector { layout: Layout(bar, sensors), plastic, finishes: [finish; 6] })
}

fn Tracer.expect_share(
  self,
  chance: F64,
  is_counted: fn(Fate) -> Bool,
  bounce_limit: Size = 10_000,
) {
  expect_chance(chance, (edit rng) => is_counted(@trace(5.0, 5.0, bounce_limit, edit rng)))
}

test "a bare block lets six cones of light out, and traps the rest until the bounce limit" {
  tracer = built(cube, smooth(:nothing), [])
  tracer.expect_share(6.0 * escape_cone, fate => fate is :lost(:escaped), bounce_limit: 60)
  tracer.expect_share(1.0 - 6.0 * escape_cone, fate => fate is :at_bounce_limit, bounce_limit: 60)
}

test "a black sheet only absorbs what would have escaped, but black paint absorbs it all" {
  (covering, share) = each((Covering.matte_sheet, 6.0 * escape_cone), (Covering.paint, 1.0))
  tracer = built(cube, smooth(covering), [])
  tracer.expect_share(share, fate => fate is :lost(:absorbed_by_wrap), bounce_limit: 60)
}

test "a bare rod guides to each end half of what doesn't leave by its four sides" {
  tracer =
    built(rod, smooth(:nothing), [window(:left), Sensor { ..window(:right), efficiency: 0.25 }])
  guided = (1.0 - 4.0 * escape_cone) / 2.0
  tracer.expect_share(0.25 * guided, fate => fate is :detected(1, _))
  tracer.expect_share(0.75 * guided, fate => fate is :lost(:missed_by_sensor))
}

test "each face acts by its own finish" {
  // Light passes straight out of the one bare face, and the rest are black.
  face = each(Face.all)
  var finishes = [smooth(:paint); 6]
  finishes[Int(face)] = smooth(:nothing)
  plastic = Plastic { ..clear, refractive_index: 1.0 }
  tracer = Tracer(Detector { layout: Layout(cube, []), plastic, finishes })
  var rng = random.new(1)
  for aim in Face.all {
    var photon = aimed([5.0, 5.0, 5.0], aim)
    expect tracer.bounce(edit photon, edit rng)
      == :lost(if aim == face { :escaped } else { :absorbed_by_wrap })
  }
}

table outward(face: Face) -> Vector {
  :left   => vec3(-1.0, 0.0, 0.0)
  :right  => vec3(1.0, 0.0, 0.0)
  :front  => vec3(0.0, -1.0, 0.0)
  :back   => vec3(0.0, 1.0, 0.0)
  :bottom => vec3(0.0, 0.0, -1.0)
  :top    => vec3(0.0, 0.0, 1.0)
}

fn aimed(position: [F64; 3], face: Face) -> Photon {
  Photon { position, direction: outward(face), emitted_ns: 2.0, range: 1000.0 }
}

test "a sensor takes the light that meets its patch, after the time that the path takes" {
  (face, path) = each(
    (Face.left, 3.0),
    (Face.right, 97.0),
    (Face.front, 5.0),
    (Face.back, 15.0),
    (Face.bottom, 7.0),
    (Face.top, 3.0),
  )

  // The patch is around the point (3, 5, 7), as seen from its face.
  (x, y, z) = (Span { from: 2, to: 4 }, Span { from: 4, to: 6 }, Span { from: 6, to: 8 })
  (u, v) = match face {
    :left | :right => (y, z)
    :front | :back => (x, z)
    :bottom | :top => (x, y)
  }

  sensor = Sensor { ..window(face), patch: Patch { face, u, v } }
  tracer = built(Bar { ..rod, width_mm: 20 }, smooth(:paint), [window(face, 1), sensor])
  var rng = random.new(1), photon = aimed([3.0, 5.0, 7.0], face)
  expect tracer.bounce(edit photon, edit rng) is some(:detected(1, time))
    and time.is_near(2.0 + path * 1.5 / 299.792458, 1e-12)

  // Just past any of its four edges, light meets the paint.
  for side in Face.all.filter(side => outward(side).dot(outward(face)) == 0.0) {
    start = vec3(3.0, 5.0, 7.0) + outward(side) * 1.001
    photon = aimed([start.x, start.y, start.z], face)
    expect tracer.bounce(edit photon, edit rng) == :lost(:absorbed_by_wrap)
  }
}

test "photons start at every depth alike" {
  // This plastic absorbs light within about 0.5 mm, so a wide face gets a quarter of that layer's.
  slab = Bar { length_mm: 1000, width_mm: 1000, thickness_mm: 10 }
  sensor = window(each(Face.bottom, Face.top), 1000)
  tracer = built(slab, smooth(:paint), [sensor], Plastic { ..clear, absorption_length_mm: 0.5 })
  expect_chance(0.25 * 0.5 / 10.0, (edit rng) => {
    tracer.trace(500.0, 500.0, 1, edit rng) is :detected(_, _)
  })
}

test "the bounce limit allows just that many bounces" {
  // Every meeting with this paint is survived half of the time.
  limit = each(1, 2, 3)
  tracer = built(cube, smooth(:paint, 0.5), [])
  tracer.expect_share(0.5.powi(limit), fate => fate is :at_bounce_limit, bounce_limit: limit)
}

test "a roughness is the angle of the facets' typical slope" {
  (roughness_deg, slope) = each((Roughness(12.0), 0.212557), (Roughness(45.0), 1.0))
  expect Wall(:top, Finish { ..smooth(:nothing), roughness_deg }).rms_slope.is_near(slope, 1e-6)
}

test "sensors with no grease only get the light in their escape cones" {
  dry = [Face.left, Face.right].map(face => Sensor { ..window(face), coupling_index: 1.0 })
  tracer = built(cube, smooth(:nothing), dry)
  tracer.expect_share(2.0 * escape_cone, fate => fate is :detected(_, _), bounce_limit: 60)
}

test "between mirrors, the plastic absorbs by the length of the slanted path" {
  // The far end is one absorption length away, so it gets half the exponential integral E2(1).
  plastic = Plastic { ..clear, absorption_length_mm: 95 }
  tracer = built(rod, smooth(:shiny_sheet, 1.0), [window(:left), window(:right)], plastic)
  tracer.expect_share(0.148496 / 2.0, fate => fate is :detected(1, _))
}

test "between mirrors, no light beats the straight path, and half of it takes twice as long" {
  straight_ns = 95.0 * 1.5 / 299.792458
  (times_straight, share) = each((1.0, 0.0), (2.0, 0.25))
  tracer = built(rod, smooth(:shiny_sheet, 1.0), [window(:left), window(:right)])
  tracer.expect_share(
    share,
    fate => fate is :detected(1, time) and time < times_straight * straight_ns,
    bounce_limit: 100,
  )
}

test "1/e of the light comes later than the decay time" {
  slow = Plastic { ..clear, decay_time_ns: 300 }
  tracer = built(cube, smooth(:nothing), Face.all.map(face => window(face)), slow)
  tracer.expect_share(0.3679, fate => fate is :detected(_, time) and time > 300.0)
}

test "a box that mixes its light shares it out as an integrating sphere does" {
  // Each way out acts as a black area. The plastic's is 4 * volume / absorption length. Under a
  // sheet, diffuse light leaves with the chance entry / 1.5^2, and may cross the gap many times.
  entry = 0.9082
  sheet_loss = entry / 2.25 * 0.02 / (1.0 - 0.98 * (1.0 - entry))
  (finish, wall_loss) = each(
    (smooth(:paint, 0.99), 0.01),
    (smooth(:matte_sheet, 0.98), sheet_loss),
    (Finish { roughness_deg: 12.0, covering: :shiny_sheet, reflectivity: 1.0 }, 0.0),
    (Finish { roughness_deg: 30.0, covering: :shiny_sheet, reflectivity: 1.0 }, 0.0),
    (Finish { roughness_deg: 45.0, covering: :shiny_sheet, reflectivity: 1.0 }, 0.0),
    (Finish { roughness_deg: 45.0, covering: :matte_sheet, reflectivity: 1.0 }, 0.0),
  )

  // The formula is for even light, so the flashes fill the box, and the sensor is in the middle of
  // its face. In a corner it would darken the walls that light it.
  middle = Span { from: 4, to: 6 }
  sensor = Sensor { ..window(:top), patch: Patch { face: :top, u: middle, v: middle } }
  tracer = built(cube, finish, [sensor], Plastic { ..clear, absorption_length_mm: 500 })
  expect_chance(4.0 / (4.0 + 8.0 + 596.0 * wall_loss), (edit rng) => {
    x = 10.0 * rng.float()
    y = 10.0 * rng.float()
    tracer.trace(x, y, 10_000, edit rng) is :detected(_, _)
  })
}

// Sends diffuse light at the bottom face from both sides, as bright as each is in equilibrium.
// Returns whether a photon ends up in the plastic, and its cosine to the normal as it leaves.
fn Tracer.meet_even_light(self, edit rng: Rng) -> (Bool, F64) {
  inward = @walls[Int(Face.bottom)].inward
  is_inside = rng.chance(share_inside)
  var photon = Photon {
    position: [5.0, 5.0, 0.0],
    direction: optics.scatter(if is_inside { -inward } else { inward }, edit rng),
    emitted_ns: 0.0,
    range: 1.0,
    outside: if is_inside { none } else { Face.bottom },
  }

  _ = @meet_surface(edit photon, :bottom, edit rng)
  while photon.groove is not none { _ = @bounce(edit photon, edit rng) }
  is_back_inside = photon.outside is none
  (is_back_inside, photon.direction.dot(if is_back_inside { inward } else { -inward }))
}

// Light in equilibrium is brighter in the plastic by the square of its refractive index.
const share_inside = 2.25 / 3.25

test "however rough a surface is, it leaves even light even" {
  roughness_deg: Roughness = each(0.0, 1.3, 6.0, 12.0, 30.0, 45.0)
  tracer = built(cube, Finish { ..smooth(:nothing), roughness_deg }, [])
  expect_chance(share_inside, (edit rng) => tracer.meet_even_light(edit rng).0)

  // By Lambert's law, the share below any cosine is that cosine squared.
  for cosine in [0.0, 0.1, 0.5] {
    expect_chance(cosine * cosine, (edit rng) => tracer.meet_even_light(edit rng).1 < cosine)
  }
}

test "raising the bounce limit only changes the fate of photons that had reached it" (
  bar: Bar,
  plastic: Plastic,
  finishes: [Finish; 6],
  face: Face,
  limit: u8,
  seed: u32,
) {
  sensor = window(face, min(bar.extent(face.u_axis), bar.extent(face.v_axis)))
  tracer = Tracer(Detector { layout: Layout(bar, [sensor]), plastic, finishes })
  (x, y) = (F64(bar.length_mm) / 2.0, F64(bar.width_mm) / 2.0)
  var rng = random.new(seed), same_rng = random.new(seed)
  fate = tracer.trace(x, y, limit, edit rng)
  expect fate is :at_bounce_limit or fate == tracer.trace(x, y, 1000, edit same_rng)
  if fate is :detected(_, time) { expect time.is_finite() and time >= 0.0 }
}
