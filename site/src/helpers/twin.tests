// A page, and a world with no page that's played in step with it. The world says where the referee
// has things, so a test can hold the picture against it.
import test_tabs { BrowserTab, wait }
import ../hotel { Booking }
import ../sim/person { Person }
import ../sim/space { Vector }
import ../sim/world { World }
import ./mouse { Mouse }
import ./picture { turned }
import ./reading { door_degrees, position_of }

// A page's random numbers are the same in every test, and this is the first that hotel.book draws.
const booking_seed = 359_800

// What the mouse does is only done to the page.
pub type Twin { pub readonly tab: BrowserTab, pub readonly scene: World, pub mouse: Mouse }

pub type Key = left | right | r | b | g

pub fn Twin.new(width: Int, height: Int, has_touch_screen: Bool = false) -> Twin {
  mouse = Mouse(width, height, has_touch_screen: has_touch_screen)
  Twin { tab: mouse.tab, scene: World(21, 1), mouse }
}

// The coach is the group that the page starts with, and the others are booked from the menu.
pub fn Twin.with_group(booking: Booking, width: Int = 1280) -> Twin {
  var both = Twin(width, 800)
  if booking != :coach {
    both.tab.click("New group")
    both.tab.click("{booking.label} of {booking.size}")
    both.scene = World(booking.size, booking_seed)
  }

  both
}

// Lets some tenths of a second pass in both.
pub fn Twin.play(edit self, tenths: Int) {
  wait(100ms * tenths)
  for _ in 0..12 * tenths { @scene.tick() }
}

pub fn Twin.press(edit self, key: Key) {
  @tab.press(key.name)
  match key {
    :left => @scene.flywheel.fling(:counterclockwise)
    :right => @scene.flywheel.fling(:clockwise)
    :r => @scene.flywheel.reverse()
    :b => @scene.flywheel.toggle_brake()
    :g => @scene.send_guide_across()
  }
}

// This is only done in the world with no page, and the test does the same with the page's pointer.
pub fn Twin.put_hand_on(edit self, pull: F64 = 0.0) {
  @scene.flywheel.grab()
  @scene.flywheel.drag(pull)
}

pub fn Twin.deepest_rider(self) -> Person {
  rider = @scene.people.min_by(person => person.spot.distance) else panic("there's nobody")
  expect rider.place is :door(_)
  rider
}

// Flings the door, and presses someone who's in it.
pub fn Twin.press_flung_rider(edit self) -> Person {
  @play(60)
  @press(:left)
  @play(3)
  rider = @deepest_rider()
  @mouse.press_at(rider.position())
  rider
}

// Where a point of the floor plan belongs in the view box. In a tall window, north is to the left.
pub fn Twin.point(self, centimeters: F64, degrees: F64) -> Vector {
  north = if @mouse.is_upright { -90.0 } else { 0.0 }
  turned(Vector { y: -centimeters }, (north + degrees).to_radians())
}

pub fn Twin.wing_degrees(self, wing: Int) -> F64 {
  F64(@scene.floor.door.angle) / 10_000.0 + F64(wing) * 90.0
}

pub fn Twin.spot_of(self, who: Int) -> Vector {
  spot = @scene.floor.walkers[who].spot
  @point(F64(spot.distance) / 1_000.0, F64(spot.bearing) / 10_000.0)
}

// The page gives the door's angle to a hundredth of a degree, and positions to a millimeter.
pub fn Twin.check_in_step(self) {
  expect door_degrees(@tab).is_near(@wing_degrees(0), 0.006)
  for who, person in @scene.people {
    expect position_of(@tab, who).distance_to(person.position()) < 0.1
  }
}
