// What a ray does at a boundary. Directions are unit vectors, and a normal points back toward the
// side that the ray comes from.
import math { tau }
import random { Rng }
import vectors { Vec3, vec3 }

pub type Vector = Vec3<F64>

// Draws a path length or a delay whose end is equally likely at any moment.
pub fn exponential(mean: F64, edit rng: Rng) -> F64 { -mean * (1.0 - rng.float()).ln() }

// Draws a direction whose angle to `pole` has this cosine.
fn around(pole: Vector, cosine: F64, edit rng: Rng) -> Vector {
  side = pole.unit_perpendicular() else panic("a pole is a unit vector")
  sine = (1.0 - cosine * cosine).sqrt()
  turn = tau * rng.float()
  pole * cosine + side * (sine * turn.cos()) + pole.cross(side) * (sine * turn.sin())
}

pub fn any_direction(edit rng: Rng) -> Vector {
  cosine = 1.0 - 2.0 * rng.float()
  around(vec3(0.0, 0.0, 1.0), cosine, edit rng)
}

// Draws the direction in which light leaves a matte surface, by Lambert's cosine law.
pub fn scatter(normal: Vector, edit rng: Rng) -> Vector {
  cosine = (1.0 - rng.float()).sqrt()
  around(normal, cosine, edit rng)
}

pub fn reflect(direction: Vector, normal: Vector) -> Vector {
  direction - normal * (2.0 * direction.dot(normal))
}

// Draws the normal of the tiny facet that a ray meets on a rough surface. The surface is made of
// V-shaped grooves with Gaussian slopes. The ray meets each wall of a groove in proportion to the
// area that it sees, so it never meets one that faces away.
pub fn facet(direction: Vector, normal: Vector, rms_slope: F64, edit rng: Rng) -> Vector {
  slope_squared = exponential(rms_slope * rms_slope, edit rng)
  wall = around(normal, 1.0 / (1.0 + slope_squared).sqrt(), edit rng)
  other_wall = -reflect(wall, normal)
  seen = max(-direction.dot(wall), 0.0)
  other_seen = max(-direction.dot(other_wall), 0.0)
  if rng.float() * (seen + other_seen) < seen { wall } else { other_wall }
}

pub type Crossing = reflected(Vector) | refracted(Vector)

// Applies Snell's and Fresnel's laws. `ratio` is the refractive index on the ray's side, divided by
// the one beyond.
pub fn meet_boundary(direction: Vector, normal: Vector, ratio: F64, edit rng: Rng) -> Crossing {
  cos_in = -direction.dot(normal)
  cos_out_squared = 1.0 - ratio * ratio * (1.0 - cos_in * cos_in)
  if cos_out_squared <= 0.0 { return :reflected(reflect(direction, normal)) }

  cos_out = cos_out_squared.sqrt()
  if rng.chance(reflectance(cos_in, cos_out, ratio)) {
    :reflected(reflect(direction, normal))
  } else {
    :refracted(direction * ratio + normal * (ratio * cos_in - cos_out))
  }
}

// Polarization isn't followed, so this is the mean of the two polarizations' reflectances.
fn reflectance(cos_in: F64, cos_out: F64, ratio: F64) -> F64 {
  perpendicular = (ratio * cos_in - cos_out) / (ratio * cos_in + cos_out)
  parallel = (ratio * cos_out - cos_in) / (ratio * cos_out + cos_in)
  (perpendicular * perpendicular + parallel * parallel) / 2.0
}
