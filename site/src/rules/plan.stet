// The floor plan of the entrance, in whole numbers, so that the rules about it can be proved.
//
// Everything is measured from the door's axle, as on a compass. The hotel's wall runs north and
// south, with the lobby to the east and the street to the west. The wings turn in a drum of curved
// glass, which has a mouth on each side.

pub const centimeter = 1_000
pub const degree = 10_000
pub const quarter_turn = 90 * degree
pub const half_turn = 180 * degree
pub const full_turn = 360 * degree
pub const radian = 572_958

pub const wing_length = 200 * centimeter
pub const half_mouth = 42 * degree

pub const ticks_per_second = 120

// The most that the door turns in a tick, which comes to one revolution a second.
pub const max_turn = 3 * degree

pub type Bearing = Int where 0 <= it < full_turn
pub type Turn = Int where -max_turn <= it <= max_turn
pub type Compartment = Int where 0 <= it < 4

pub type Side = outside | inside
pub type Place = floor(Side) | door(Compartment)

// The bearings that run clockwise from `from` to `to`.
pub data Arc { from: Int, to: Int }

// Where the middle of someone's body is.
pub data Spot { distance: Size, bearing: Bearing }

// `angle` is the bearing of the first wing, and `turn` is how far it goes clockwise in a tick.
pub data Door { angle: Bearing, turn: Turn = 0 }

pub fn Side.opposite(self) -> Side {
  if self == :inside { :outside } else { :inside }
}

pub fn Side.mouth(self) -> Arc {
  claim match self {
    :inside => result == Arc { from: 48 * degree, to: 132 * degree }
    :outside => result == Arc { from: 228 * degree, to: 312 * degree }
  }

  middle = if self == :inside { quarter_turn } else { 3 * quarter_turn }
  Arc { from: middle - half_mouth, to: middle + half_mouth }
}

pub fn Arc.has(self, bearing: Bearing) -> Bool { @from <= bearing <= @to }

pub fn Spot.side(self) -> Side {
  if @bearing < half_turn { :inside } else { :outside }
}

pub fn Spot.is_in_drum(self) -> Bool { @distance < wing_length }

// The short way round from one bearing to another. Clockwise is positive.
pub fn swing(from: Bearing, to: Bearing) -> Int {
  claim -half_turn <= result < half_turn
  claim (from + result).floor_mod(full_turn) == to

  (to - from + half_turn).floor_mod(full_turn) - half_turn
}

// The door as it will be after this tick.
pub fn Door.turned(self) -> Door {
  Door { angle: (@angle + @turn).floor_mod(full_turn), turn: @turn }
}

// How far clockwise a bearing is from the last wing before it.
pub fn Door.past_wing(self, bearing: Bearing) -> Int { (bearing - @angle).floor_mod(quarter_turn) }

// Compartment n lies clockwise of wing n.
pub fn Door.compartment_at(self, bearing: Bearing) -> Compartment {
  (bearing - @angle).floor_mod(full_turn) / quarter_turn
}

pub fn Door.place_of(self, spot: Spot) -> Place {
  // The counts and the referee's rules all rely on this, so it's spelled out here without helpers.
  claim (result is :door(_)) == (spot.distance < 200 * centimeter)
  claim match result {
    :floor(side) => (side == :inside) == (spot.bearing < 180 * degree)
    :door(n) => any bearing in [spot.bearing, spot.bearing + 360 * degree] {
      @angle + n * 90 * degree <= bearing < @angle + (n + 1) * 90 * degree
    }
  }

  if spot.is_in_drum() { :door(@compartment_at(spot.bearing)) } else { :floor(spot.side()) }
}
