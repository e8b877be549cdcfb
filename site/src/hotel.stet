// The page's state: the world, the clock that runs it, and what the controls do to it.
import ./picking
import ./sim/cast { GroupSize }
import ./sim/flywheel { Direction }
import ./sim/space { Vector, tick_seconds }
import ./sim/world { World }

// A hidden tab gets no frames, so a longer gap than this isn't made up.
const longest_frame_seconds = 0.1

pub table Booking | label: Str  | size: GroupSize {
  minibus         | "A minibus" | 9
  coach           | "A coach"   | 21
  cruise          | "A cruise"  | 33
}

type Target = person(who: Int) | floor(point: Vector)

// A slide is part of a pause, so whatever ends the pause lets go.
type Playback = playing | paused | sliding(who: Int)

// Every visit begins with the same group, and later ones are random.
pub var scene = World(Booking.coach.size, 1)

var playback: Playback = if Window.matches_media("(prefers-reduced-motion: reduce)") {
  :paused
} else {
  :playing
}

pub var has_played = false
pub var followed: Int? = none
var target: Target? = none

pub live is_paused = @playback is not :playing
pub live is_sliding = @playback is :sliding(_)
pub live is_aimed_at_person = @target is some(:person(_))

pub live is_aimed_at_walker =
  @target is some(:person(who)) and @scene.people[who].place is :floor(_)

task run_clock {
  run while not @is_paused

  var last_frame = await Window.next_frame()

  // Starting half a tick in stops a frame's jitter from tipping it over a tick's edge.
  var seconds_owed = tick_seconds / 2.0
  loop {
    now = await Window.next_frame()
    seconds_owed += min((now - last_frame) / 1000.0, longest_frame_seconds)
    last_frame = now
    while seconds_owed >= tick_seconds {
      @scene.tick()
      seconds_owed -= tick_seconds
    }
  }
}

pub fn toggle_pause() {
  @playback = if @is_paused { :playing } else { :paused }
  drop_collar()
}

pub fn book(booking: Booking) {
  drop_collar()
  has_hand_on = @scene.flywheel.has_hand_on
  @scene = World(booking.size, Random.below(1_000_000))
  if has_hand_on { grab() }
  @target = none
  stop_following()
}

pub fn follow_next() {
  @followed = if @followed is some(who) { (who + 1) % @scene.people.size } else { 0 }
}

pub fn stop_following() { @followed = none }

// Someone who turns the door wants to see it move.
fn start_playing() {
  @has_played = true
  @playback = :playing
}

pub fn fling(direction: Direction) {
  @scene.flywheel.fling(direction)
  start_playing()
}

pub fn drag(angle: F64) {
  @scene.flywheel.drag(angle)
  start_playing()
}

pub fn reverse() {
  @scene.flywheel.reverse()
  start_playing()
}

// People move on during a press, so a tap's target is chosen as it lands.
pub fn aim_at(point: Vector, reach: F64, is_on_door: Bool) {
  @target = match picking.person_at(@scene.people, point, reach) {
    some(who) => :person(who)
    none if is_on_door => none
    none => :floor(point)
  }
}

pub fn tap() {
  match @target {
    some(:person(who)) => @followed = who
    some(:floor(point)) => @scene.send_guide_to(point)
    none => {}
  }
}

// During a pause, a hand on someone's collar slides them instead of tugging them.
pub fn take_collar(pointer: Vector) {
  some(:person(who)) = @target else return
  if @is_paused {
    @playback = :sliding(who)
    @scene.slide(who, pointer)
  } else {
    @scene.take_collar(who, pointer)
  }
}

pub fn pull_collar_to(pointer: Vector) {
  if @playback is :sliding(who) {
    @scene.slide(who, pointer)
  } else {
    @scene.pull_collar_to(pointer)
  }
}

pub fn drop_collar() {
  @scene.drop_collar()
  if @is_sliding { @playback = :paused }
}

pub fn release_collar() { @scene.release_collar() }

pub fn toss_followed() {
  who = @followed else return
  if @playback == :sliding(who) { return }
  if @scene.toss_toward_axle(who) { @playback = :playing }
}

pub fn send_guide_across() { @scene.send_guide_across() }
pub fn send_guide_along() { @scene.send_guide_to(@scene.tour.next_meeting_point()) }

pub fn grab() { @scene.flywheel.grab() }
pub fn let_go() { @scene.flywheel.let_go() }
pub fn toggle_brake() { @scene.flywheel.toggle_brake() }
