// The whole simulation, which knows nothing about the page.
import ../rules/floor { Floor }
import ../rules/plan
import ./flywheel { Flywheel }

pub type World { pub readonly floor: Floor, pub flywheel: Flywheel }

pub fn World.new() -> World {
  World { floor: Floor(45 * plan.degree), flywheel: Flywheel() }
}

pub fn World.tick(edit self) {
  @flywheel.tick(0.0)
  @floor.tick(@flywheel.turn(), [])
}
