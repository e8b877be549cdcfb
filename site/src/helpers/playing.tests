// The people and places that the tests name, and helpers that let time pass in a world.
import ../rules/plan { ticks_per_second }
import ../sim/space { Vector }
import ../sim/world { World }

// These are in the group that the page starts with, which is World(21, 1).
pub const greta = 16
pub const ada = 17
pub const bao = 19
pub const hugo = 20

// Greta and Hugo start at the ends of the back row, and each has clear floor 1.2 m further out.
pub const gretas_start = Vector { x: -511.0, y: 132.0 }
pub const gretas_corner = Vector { x: -511.0, y: 252.0 }
pub const hugos_start = Vector { x: -511.0, y: -132.0 }
pub const hugos_corner = Vector { x: -511.0, y: -252.0 }

// Nobody is on this part of the door as the page opens.
pub const on_door = Vector { y: -150.0 }

// This is in compartment C, which faces the street until the door turns.
pub const in_c = Vector { x: -110.0 }

pub fn speed_of(scene: World, who: Int) -> F64 { scene.people[who].body.velocity.length() }

pub fn run_for(edit scene: World, seconds: Int) {
  for _ in 0..seconds * ticks_per_second { scene.tick() }
}

// Returns false if the time runs out first.
pub fn run_until(edit scene: World, seconds: Int, is_done: fn(World) -> Bool) -> Bool {
  for _ in 0..seconds * ticks_per_second {
    scene.tick()
    if is_done(scene) { return true }
  }

  false
}

pub fn take_hold_of(edit scene: World, who: Int) {
  scene.take_collar(who, scene.people[who].position())
}

// Moves the pointer steadily from where it is, until it gets there or the collar slips.
pub fn drag_to(edit scene: World, to: Vector, seconds: F64) {
  from = scene.tug?.pointer else panic("nobody is held")
  ticks = (seconds * F64(ticks_per_second)).round().to_int_clamped()
  for tick in 1..=ticks {
    scene.pull_collar_to(from + (to - from) * (F64(tick) / F64(ticks)))
    scene.tick()
  }
}
