// How a tourist judges a gap. Widths are in centimeters, measured along the curve of the threshold.
import ./plan {
  Arc, Bearing, Door, Side, Spot, Turn, degree, quarter_turn, radian, ticks_per_second,
}

// How far someone has to walk to be safely past the tips of the wings.
const stride = 60

// The extra room that someone with no nerve at all asks for.
const widest_margin = 70

// The length of 100 degrees of the threshold, whose radius is two meters.
const hundred_degrees = 349

pub type Girth = Int where 30 <= it <= 70
pub type Pace = Int where 50 <= it <= 250
pub type Nerve = Int where 0 <= it <= 100

// `girth` is the width of a body, and `pace` is a walking speed in centimeters a second.
pub data Build { girth: Girth, pace: Pace, nerve: Nerve }

fn length_of(angle: Int) -> Int { angle * hundred_degrees / (100 * degree) }

// The part of the mouth that leads to the compartment in front of a spot. It's none if there's
// only the drum's curved glass in front.
pub fn opening(door: Door, spot: Spot) -> Arc? {
  spec doorway = spot.side().mouth()
  claim (result is not none) == doorway.has(spot.bearing)
  claim if result is some(arc) {
    doorway.from <= arc.from <= spot.bearing <= arc.to <= doorway.to
  }

  // An opening never has a wing in the middle of it.
  claim if result is some(arc) {
    every wing: Int { not (arc.from < door.angle + wing * quarter_turn < arc.to) }
  }

  // It runs on each way until it meets a wing or the edge of the mouth.
  claim if result is some(arc) {
    (arc.from == doorway.from or door.past_wing(arc.from) == 0)
      and (arc.to == doorway.to or door.past_wing(arc.to) == 0)
  }

  mouth = spot.side().mouth()
  if not mouth.has(spot.bearing) { return none }
  last_wing = spot.bearing - door.past_wing(spot.bearing)
  Arc { from: max(mouth.from, last_wing), to: min(mouth.to, last_wing + quarter_turn) }
}

pub fn width_seen(door: Door, spot: Spot) -> Int {
  // An opening never looks wider than it is on a two-meter circle, or as much as 2 cm narrower.
  claim match opening(door, spot) {
    some(open) => result * radian <= 200 * (open.to - open.from) < (result + 2) * radian
    none => result == 0
  }

  arc = opening(door, spot) else return 0
  length_of(arc.to - arc.from)
}

// Room for the body, plus what the wings will sweep during one stride, plus a margin for nerves.
pub fn width_needed(build: Build, turn: Turn) -> Int {
  // Nobody is bold enough to try a gap that they don't fit.
  claim result >= build.girth

  // Besides that and 7 mm for each point of nerve that they lack, they need as far as a wing's tip
  // goes while they walk 60 cm. Rounding takes less than 3 cm off that.
  spec at_rest = build.girth + 7 * (100 - build.nerve) / 10
  spec sweep = 200 * turn.abs() * ticks_per_second * 60
  claim (result - at_rest) * build.pace * radian <= sweep
  claim sweep < (result - at_rest + 3) * build.pace * radian

  tip_speed = length_of(turn.abs() * ticks_per_second)
  build.girth + tip_speed * stride / build.pace + widest_margin * (100 - build.nerve) / 100
}

pub fn looks_wide_enough(door: Door, spot: Spot, build: Build) -> Bool {
  width_seen(door, spot) >= width_needed(build, door.turn)
}

pub proof fn speed_and_nerve_only_help(meek: Build, bold: Build, turn: Turn) {
  require bold.girth <= meek.girth, bold.pace >= meek.pace, bold.nerve >= meek.nerve
  claim width_needed(bold, turn) <= width_needed(meek, turn)
}

pub proof fn a_faster_door_is_never_more_inviting(build: Build, slow: Turn, fast: Turn) {
  require slow.abs() <= fast.abs()
  claim width_needed(build, slow) <= width_needed(build, fast)
}

// Wherever the door stops, one end of each mouth has an opening that anyone would take.
pub proof fn a_still_door_shuts_nobody_out(angle: Bearing, side: Side, build: Build) {
  claim any bearing in [side.mouth().from, side.mouth().to] {
    looks_wide_enough(Door { angle }, Spot { distance: plan.wing_length, bearing }, build)
  }
}
