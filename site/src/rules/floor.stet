// Where the door and everyone in the group really are. Other files can't write these fields, so
// `tick` is the only way to turn the door, and `slide` is the only other way to move anyone.
import ./gap { Build }
import ./moves
import ./plan { Bearing, Door, Place, Spot, Turn, wing_length }

pub data Walker { build: Build, spot: Spot }

pub data Headcount { outside: Int, compartments: [Int; 4], inside: Int }

pub type Floor { pub readonly door: Door, pub readonly walkers: List<Walker> }
  claim every walker in @walkers { moves.is_clear_of_wings(@door, walker.spot) }

pub fn Floor.new(angle: Bearing) -> Floor { Floor { door: Door { angle }, walkers: [] } }

// People arrive on foot, so nobody starts in a compartment.
pub fn Floor.add(edit self, walker: Walker) {
  require walker.spot.distance >= wing_length
  claim @walkers == old @walkers + [walker]

  @walkers.push(walker)
}

pub fn Floor.place_of(self, who: Int) -> Place { @door.place_of(@walkers[who].spot) }

// Turns the door, and moves each walker as near to their wish as the referee allows.
pub fn Floor.tick(edit self, turn: Turn, wishes: [Spot]) {
  require wishes.size == @walkers.size

  spec turning = Door { angle: old @door.angle, turn }
  claim @door == turning.turned()
  claim @walkers.size == old @walkers.size
  claim every i, was in old @walkers {
    @walkers[i] == Walker { ..was, spot: moves.settle(turning, was.build, was.spot, wishes[i]) }
  }

  door = Door { angle: @door.angle, turn }
  for i, edit walker in @walkers {
    walker.spot = moves.settle(door, walker.build, walker.spot, wishes[i])
  }

  @door = door.turned()
}

// Moves one walker as near to a wish as the referee allows, while time stands still.
pub fn Floor.slide(edit self, who: Int, wish: Spot) {
  require 0 <= who < @walkers.size

  claim @door == old @door
  claim @walkers.size == old @walkers.size
  claim every i, was in old @walkers {
    @walkers[i]
      == if i == who {
        Walker { ..was, spot: moves.settle_while_paused(@door, was.build, was.spot, wish) }
      } else {
        was
      }
  }

  edit walker = @walkers[who]
  walker.spot = moves.settle_while_paused(@door, walker.build, walker.spot, wish)
}

pub fn Floor.headcount(self) -> Headcount {
  // Nobody is missed, and nobody is counted twice.
  claim result.outside + result.compartments.sum() + result.inside == @walkers.size

  claim result.outside == @count_at(:floor(:outside))
  claim result.inside == @count_at(:floor(:inside))
  claim every n in 0..4 { result.compartments[n] == @count_at(:door(n)) }

  var count = Headcount { outside: 0, compartments: [0; 4], inside: 0 }
  for walker in @walkers {
    match @door.place_of(walker.spot) {
      :floor(:outside) => count.outside += 1
      :floor(:inside) => count.inside += 1
      :door(n) => count.compartments[n] += 1
    }
  }

  count
}

spec fn Floor.count_at(self, place: Place) -> Int {
  @walkers.count(walker => @door.place_of(walker.spot) == place)
}
