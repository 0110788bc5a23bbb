// What a ray does at a boundary. Directions are unit vectors, and a normal points back toward the
// side that the ray comes from.
import math { tau }
import random { Rng }
import vectors { Vec3, vec3 }

pub type Vector = Vec3<F64>

// Draws a path length or a delay whose end is equally likely at any moment.
pub fn exponential(mean: F64, edit rng: Rng) -> F64 { -mean * (1.0 - rng.float()).ln() }

// Draws a direction whose angle to `pole` has this cosine.
fn around(pole: Vector, cosine: F64, edit rng: Rng) -> Vector {
  side = pole.unit_perpendicular() else panic("a pole is a unit vector")
  sine = (1.0 - cosine * cosine).sqrt()
  turn = tau * rng.float()
  pole * cosine + side * (sine * turn.cos()) + pole.cross(side) * (sine * turn.sin())
}

pub fn any_direction(edit rng: Rng) -> Vector {
  cosine = 1.0 - 2.0 * rng.float()
  around(vec3(0.0, 0.0, 1.0), cosine, edit rng)
}

// Draws the direction in which light leaves a matte surface, by Lambert's cosine law.
pub fn scatter(normal: Vector, edit rng: Rng) -> Vector {
  cosine = (1.0 - rng.float()).sqrt()
  around(normal, cosine, edit rng)
}

pub fn reflect(direction: Vector, normal: Vector) -> Vector {
  direction - normal * (2.0 * direction.dot(normal))
}

// A rough surface is made of tiny V-shaped grooves with Gaussian slopes. This is the point at which
// a ray meets a wall of one. The ray has to be followed from wall to wall until it's out, or
// grazing light would pass through the ridges, and travel too far along the bar.
pub type Groove {
  normal: Vector,  // of the whole surface, toward the side that the ray is on
  uphill: Vector,  // along the surface, from the trough toward the wall that the ray meets
  slope: F64,
  height: F64,  // from 0 at the trough to 1 at the ridge
}

// Draws a groove, and a point in its mouth for the ray to enter by. So the ray meets each wall in
// proportion to the area that it sees, and never one that faces away. `tangent` is any direction
// along the surface, which is slow to work out for each bounce.
pub fn Groove.enter(
  direction: Vector,
  normal: Vector,
  tangent: Vector,
  rms_slope: F64,
  edit rng: Rng,
) -> Groove {
  slope = exponential(rms_slope * rms_slope, edit rng).sqrt()
  turn = tau * rng.float()
  uphill = tangent * turn.cos() + normal.cross(tangent) * turn.sin()

  // These widths are as the ray sees them.
  mouth = -2.0 * direction.dot(normal)
  wall = mouth / 2.0 + slope * direction.dot(uphill)
  from_ridge = mouth * rng.float()
  if from_ridge < wall {
    return Groove { normal, uphill, slope, height: 1.0 - from_ridge / wall }
  }

  Groove { normal, uphill: -uphill, slope, height: (from_ridge - wall) / (mouth - wall) }
}

// The normal of the wall that the ray meets.
pub fn Groove.facet(self) -> Vector {
  (@normal - @uphill * @slope) * (1.0 / (1.0 + @slope * @slope).sqrt())
}

// The same point from the other side of the wall, where each ridge is a trough.
pub fn Groove.behind(self) -> Groove {
  Groove { normal: -@normal, uphill: -@uphill, slope: @slope, height: 1.0 - @height }
}

// Where a ray that leaves this point meets the opposite wall, or none if it clears the ridge.
pub fn Groove.opposite(self, direction: Vector) -> Groove? {
  (rise, run) = (direction.dot(@normal), @slope * direction.dot(@uphill))
  (leaving, nearing) = (rise - run, -rise - run)
  if nearing <= 0.0 or @height * leaving >= nearing { return none }
  Groove { ..self, uphill: -@uphill, height: @height * leaving / nearing }
}

pub type Crossing = reflected(Vector) | refracted(Vector)

// Applies Snell's and Fresnel's laws. `ratio` is the refractive index on the ray's side, divided by
// the one beyond.
pub fn meet_boundary(direction: Vector, normal: Vector, ratio: F64, edit rng: Rng) -> Crossing {
  cos_in = -direction.dot(normal)
  cos_out_squared = 1.0 - ratio * ratio * (1.0 - cos_in * cos_in)
  if cos_out_squared <= 0.0 { return :reflected(reflect(direction, normal)) }

  cos_out = cos_out_squared.sqrt()
  if rng.chance(reflectance(cos_in, cos_out, ratio)) {
    :reflected(reflect(direction, normal))
  } else {
    :refracted(direction * ratio + normal * (ratio * cos_in - cos_out))
  }
}

// Polarization isn't followed, so this is the mean of the two polarizations' reflectances.
fn reflectance(cos_in: F64, cos_out: F64, ratio: F64) -> F64 {
  perpendicular = (ratio * cos_in - cos_out) / (ratio * cos_in + cos_out)
  parallel = (ratio * cos_out - cos_in) / (ratio * cos_out + cos_in)
  (perpendicular * perpendicular + parallel * parallel) / 2.0
}
