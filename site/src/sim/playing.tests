// Helpers that let time pass in a world.
import ../rules/plan { ticks_per_second }
import ./world { World }

pub fn run_for(edit scene: World, seconds: Int) {
  for _ in 0..seconds * ticks_per_second { scene.tick() }
}

// Returns false if the time runs out first.
pub fn run_until(edit scene: World, seconds: Int, is_done: fn(World) -> Bool) -> Bool {
  for _ in 0..seconds * ticks_per_second {
    scene.tick()
    if is_done(scene) { return true }
  }

  false
}
