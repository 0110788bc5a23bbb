// Follows one photon from face to face, until it meets its fate.
import random { Rng }
import vectors { vec3 }
import ./detector { Covering, Detector, Finish }
import ./geometry { Face, Span }
import ./layout { Sensor }
import ./optics { Groove, Vector }

const light_speed_mm_per_ns = 299.792458

pub type Loss =
  | missed_by_sensor  // it entered a sensor, but made no photoelectron
  | absorbed_in_plastic
  | absorbed_by_wrap
  | escaped

// `sensor` is a position in the layout's list, and the time counts from the particle's passing.
pub type Fate = detected(sensor: Size, time_ns: F64) | lost(Loss) | at_bounce_limit

// A face as a photon meets it.
type Wall { inward: Vector, tangent: Vector, rms_slope: F64, covering: Covering, reflectivity: F64 }

fn Wall.new(face: Face, finish: Finish) -> Wall {
  var inward = [0.0; 3], tangent = [0.0; 3]
  inward[face.axis] = if face.is_far { -1.0 } else { 1.0 }
  tangent[face.u_axis] = 1.0
  Wall {
    inward: vec3(inward[0], inward[1], inward[2]),
    tangent: vec3(tangent[0], tangent[1], tangent[2]),
    rms_slope: finish.roughness_deg.to_radians().tan(),
    covering: finish.covering,
    reflectivity: finish.reflectivity,
  }
}

// A detector, with the numbers that every bounce needs worked out once.
pub type Tracer {
  size: [F64; 3],
  walls: List<Wall>,  // in the order of Face.all
  sensors: List<Sensor>,
  refractive_index: F64,
  absorption_length: F64,
  decay_time: F64,
}

pub fn Tracer.new(detector: Detector) -> Tracer {
  bar = detector.layout.bar
  Tracer {
    size: [F64(bar.length_mm), F64(bar.width_mm), F64(bar.thickness_mm)],
    walls: Face.all.map(face => Wall(face, detector.finishes[Int(face)])),
    sensors: detector.layout.sensors,
    refractive_index: detector.plastic.refractive_index,
    absorption_length: F64(detector.plastic.absorption_length_mm),
    decay_time: F64(detector.plastic.decay_time_ns),
  }
}

type Photon {
  position: [F64; 3],
  direction: Vector,
  emitted_ns: F64,
  range: F64,  // how far it can go before the plastic absorbs it
  traveled: F64 = 0.0,
  outside: Face? = none,           // the face whose air gap it's in
  groove: (Face, Groove)? = none,  // the wall that it meets next, if it's still in a groove
}

// Follows one photon from a particle that crosses the bar's thickness at (x, y). A bounce is one
// meeting with a face, from inside or from the air gap, or with another wall of its grooves.
pub fn Tracer.trace(self, x: F64, y: F64, bounce_limit: Size, edit rng: Rng) -> Fate {
  claim terminates

  position = [x, y, @size[2] * rng.float()]
  direction = optics.any_direction(edit rng)
  emitted_ns = optics.exponential(@decay_time, edit rng)
  range = optics.exponential(@absorption_length, edit rng)
  var photon = Photon { position, direction, emitted_ns, range }
  for _ in 0..bounce_limit {
    if @bounce(edit photon, edit rng) is some(fate) { return fate }
  }

  :at_bounce_limit
}

// Returns none if the photon goes on, as the `meet_` functions do.
fn Tracer.bounce(self, edit photon: Photon, edit rng: Rng) -> Fate? {
  if photon.groove is some((face, groove)) {
    return @meet_groove(edit photon, face, groove, edit rng)
  }

  if photon.outside is some(face) { return @meet_surface(edit photon, face, edit rng) }

  face = @fly(edit photon)
  if photon.traveled > photon.range { return :lost(:absorbed_in_plastic) }
  if @sensor_at(face, photon.position) is some(sensor) {
    return @meet_sensor(edit photon, sensor, edit rng)
  }

  wall = @walls[Int(face)]
  if wall.covering is :paint { return wall.meet_covering(edit photon, edit rng) }
  @meet_surface(edit photon, face, edit rng)
}

// Moves the photon to the next face on its path, and returns that face.
fn Tracer.fly(self, edit photon: Photon) -> Face {
  var nearest: Face? = none, distance = F64.infinity()
  for face in Face.all {
    speed = photon.direction.component(face.axis)
    is_ahead = if face.is_far { speed > 0.0 } else { speed < 0.0 }
    if not is_ahead { continue }
    to_face = (@plane(face) - photon.position[face.axis]) / speed
    if to_face < distance { (nearest, distance) = (face, to_face) }
  }

  face = nearest else panic("a photon in a box is heading for one of its faces")
  for axis in 0..3 {
    photon.position[axis] += distance * photon.direction.component(axis)
  }

  photon.position[face.axis] = @plane(face)  // Otherwise rounding would carry it out of the bar.
  photon.traveled += distance
  face
}

fn Tracer.plane(self, face: Face) -> F64 {
  if face.is_far { @size[face.axis] } else { 0.0 }
}

fn Tracer.sensor_at(self, face: Face, position: [F64; 3]) -> Size? {
  @sensors.find_where(sensor => {
    patch = sensor.patch
    patch.face == face
      and has(patch.u, position[face.u_axis])
      and has(patch.v, position[face.v_axis])
  })
}

fn has(span: Span, at: F64) -> Bool { F64(span.from) <= at < F64(span.to) }

// The grease fills the surface's grooves, so the plastic under a sensor acts as if it were smooth.
fn Tracer.meet_sensor(self, edit photon: Photon, index: Size, edit rng: Rng) -> Fate? {
  sensor = @sensors[index]
  normal = @walls[Int(sensor.patch.face)].inward
  ratio = @refractive_index / sensor.coupling_index
  if optics.meet_boundary(photon.direction, normal, ratio, edit rng) is :reflected(direction) {
    photon.direction = direction
    return none
  }

  if not rng.chance(sensor.efficiency) { return :lost(:missed_by_sensor) }
  :detected(index, photon.emitted_ns + photon.traveled * @refractive_index / light_speed_mm_per_ns)
}

// The boundary between plastic and air.
fn Tracer.meet_surface(self, edit photon: Photon, face: Face, edit rng: Rng) -> Fate? {
  wall = @walls[Int(face)]
  normal = if photon.outside is none { wall.inward } else { -wall.inward }
  groove = Groove.enter(photon.direction, normal, wall.tangent, wall.rms_slope, edit rng)
  @meet_groove(edit photon, face, groove, edit rng)
}

fn Tracer.meet_groove(
  self,
  edit photon: Photon,
  face: Face,
  groove: Groove,
  edit rng: Rng,
) -> Fate? {
  was_inside = photon.outside is none
  ratio = if was_inside { @refractive_index } else { 1.0 / @refractive_index }
  next = match optics.meet_boundary(photon.direction, groove.facet(), ratio, edit rng) {
    :reflected(direction) => {
      photon.direction = direction
      groove.opposite(direction)
    }
    :refracted(direction) => {
      photon.direction = direction
      photon.outside = if was_inside { face } else { none }
      groove.behind().opposite(direction)
    }
  }

  photon.groove = next.map(point => (face, point))
  is_leaving = photon.outside is not none and next is none
  if is_leaving { @walls[Int(face)].meet_covering(edit photon, edit rng) } else { none }
}

fn Wall.meet_covering(self, edit photon: Photon, edit rng: Rng) -> Fate? {
  photon.direction = match @covering {
    :nothing => return :lost(:escaped)
    :shiny_sheet => optics.reflect(photon.direction, @inward)
    :matte_sheet | :paint => optics.scatter(@inward, edit rng)
  }

  if rng.chance(@reflectivity) { none } else { :lost(:absorbed_by_wrap) }
}
