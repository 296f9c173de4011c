// A graveyard that's lit through its railings by one low lamp. Lengths are in meters, and y is up.

import random
import vectors { vec3 }
import shadowpack/lamps { Beam, Settings }
import ./camera { Camera }
import ./solids { Solid, Vector, beam, unit }

pub fn scene() -> List<Solid> {
  var rng = random.new(13)
  var solids: List<Solid> = [beam(vec3(0.0, -1.0, 8.0), vec3(0.0, 0.0, 8.0), 40.0, 40.0)]

  // The wall of a crypt, for the shadows to climb.
  solids.push(beam(vec3(0.5, 0.0, 13.5), vec3(0.5, 6.5, 13.5), 17.0, 1.0))

  // Railings, with a gap where the gate was.
  for side in [-1.0, 1.0] {
    for height in [0.3, 1.5] {
      solids.push(beam(vec3(side * 0.9, height, 1.0), vec3(side * 6.0, height, 1.0), 0.04, 0.04))
    }

    for i in 0..20 {
      x = side * (0.9 + 0.26 * F64(i))
      top = vec3(x + 0.06 * rng.normal(), 1.9, 1.0)
      solids.extend([beam(vec3(x, 0.0, 1.0), top, 0.03, 0.03), :ball(top, 0.045)])
    }
  }

  for i in 0..12 {
    foot = vec3(F64(i % 4) * 2.9 - 4.6 + rng.float(), -0.1, 4.0 + F64(i / 4) * 2.6 + rng.float())
    add_grave(
      foot,
      unit(vec3(0.13 * rng.normal(), 1.0, 0.1 * rng.normal())),
      i % 3 == 0,
      edit solids,
    )
  }

  add_branch(vec3(-3.0, -0.1, 6.0), vec3(0.15, 1.7, 0.0), 0.3, edit rng, edit solids)
  add_visitor(vec3(0.25, 0.0, 0.6), edit solids)
  solids
}

fn add_grave(foot: Vector, up: Vector, is_cross: Bool, edit solids: List<Solid>) {
  if not is_cross { return solids.push(beam(foot, foot + up, 0.65, 0.15)) }
  (middle, arm) = (foot + up.scale(1.3), vec3(up.y, -up.x, 0.0).scale(0.45))
  solids.push(beam(foot, foot + up.scale(1.75), 0.16, 0.14))
  solids.push(beam(middle - arm, middle + arm, 0.16, 0.12))
}

fn add_branch(
  start: Vector,
  reach: Vector,
  width: F64,
  edit rng: random.Rng,
  edit solids: List<Solid>,
) {
  if width < 0.02 { return }
  solids.push(beam(start, start + reach, width, width))
  for lean in [-0.5, 0.5] {
    bend = vec3(lean + 0.25 * rng.normal(), 0.1, 0.3 * rng.normal())

    // allow(may-not-terminate): each branch is thinner than the last.
    add_branch(
      start + reach,
      unit(unit(reach) + bend).scale(0.72 * reach.length()),
      0.62 * width,
      edit rng,
      edit solids,
    )
  }
}

// Someone too tall, who stands in the gateway.
fn add_visitor(foot: Vector, edit solids: List<Solid>) {
  solids.push(:ball(foot + vec3(0.07, 2.14, 0.0), 0.13))
  solids.push(beam(foot + vec3(0.0, 1.9, 0.0), foot + vec3(0.06, 2.1, 0.0), 0.07, 0.07))
  solids.push(beam(foot + vec3(0.0, 1.1, 0.0), foot + vec3(0.0, 1.92, 0.0), 0.28, 0.16))
  for side in [-1.0, 1.0] {
    (elbow, hand) = (foot + vec3(side * 0.36, 1.35, 0.0), foot + vec3(side * 0.42, 0.8, 0.1))
    solids.push(
      beam(foot + vec3(side * 0.16, 0.0, 0.0), foot + vec3(side * 0.08, 1.15, 0.0), 0.09, 0.09)
    )
    solids.push(beam(foot + vec3(side * 0.14, 1.88, 0.0), elbow, 0.06, 0.06))
    solids.push(beam(elbow, hand, 0.05, 0.05))
    for finger in 0..4 {
      solids.push(beam(hand, hand + vec3(0.06 * F64(finger) - 0.09, -0.26, 0.0), 0.014, 0.014))
    }
  }
}

// What the lamp sees.
pub fn lamp(side: Int, solids: [Solid]) -> Camera {
  Camera.new(vec3(0.0, 1.1, -3.2), vec3(0.0, 1.3, 8.0), 1.5, side, side, solids)
}

pub fn spot(view: Camera) -> Settings {
  Settings {
    position: view.position,
    near: 1.0,
    side: view.width,
    shape: :spot(Beam { aim: view.forward, degrees: 73.0 }),
  }
}

pub fn eye(width: Int, height: Int, solids: [Solid]) -> Camera {
  Camera.new(vec3(-5.5, 5.0, -6.0), vec3(0.0, 1.7, 6.5), 1.25, width, height, solids)
}
