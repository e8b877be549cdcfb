// The view from overhead.
import page
import ../hotel
import ../pointer
import ../press { Device }
import ../sim/space { drum_radius }
import ./band { Band }
import ./camera { Camera }
import ./captions { Captions }
import ./card { Card, Spotlight }
import ./door
import ./hint
import ./people
import ./scenery
import ./shapes
import ./speech { Room }

var window_size = Window.size()
var room: Room? = none

live shot = Camera.for_window(@window_size.0, @window_size.1)
live followed_side = hotel.followed.map(who => hotel.scene.people[who].last_side())

task follow_window {
  loop {
    await Window.wait_for(["resize"])
    @window_size = Window.size()
  }
}

// Watching these boxes at every frame would lay the page out twice as often. So they're measured
// when they jump, and now and then in case the card's text has grown.
task measure_room {
  restart on @window_size, hotel.followed, @followed_side, hotel.has_played

  await next_draw()
  loop {
    covers = [page.rect(".tourist"), page.rect("p.hint")].filter_map(box => box)
    measured = page.rect("#stage").map(stage => Room.measured(@shot, stage, covers))
    if measured != @room { @room = measured }
    await sleep(200ms)
  }
}

pub view Stage() {
  <div class="stage" style.--view-width={@shot.width} style.--view-height={@shot.height}>
    // The scenery has a layer of its own, so that it isn't painted again for every frame.
    <svg class="backdrop" viewBox={@shot.view_box()} aria-hidden="true">
      <g transform="rotate({@shot.degrees})"><scenery.Street/><scenery.Lobby/><scenery.Facade/></g>
    </svg>
    <svg
      id="stage"
      class.grabbing={pointer.is_holding_door}
      class.tugging={hotel.scene.tug is not none}
      class.sliding={pointer.slid is not none}
      viewBox={@shot.view_box()}
      role="img"
      aria-label="A tour group at a hotel's revolving door, seen from above"
      on.pointerdown={
        if event.button != 0 { return }
        device: Device = if event.touch or event.pen { :finger } else { :mouse }
        pixel_size = @shot.pixel_size(event.width, event.height)
        pointer.down(event.id, device, @shot.to_world(event), pixel_size)
      }
      on.pointermove={pointer.move(event.id, @shot.to_world(event))}
      on.pointerup={pointer.up(event.id)}
      on.pointercancel={pointer.cancel(event.id)}
      // Otherwise a click follows a finger's tap, and lands on the card that the tap has opened.
      on.touchend={event.prevent_default()}
    >
      <g transform="rotate({@shot.degrees})"><MovingParts/></g>
      <Captions scene={hotel.scene} shot={@shot} room={@room}/>
    </svg>
    if not hotel.has_played { <hint.Words shot={@shot}/> }
    if hotel.followed is some(who) {
      <Card scene={hotel.scene} who={who} shot={@shot} on.close={hotel.stop_following()}/>
    }
  </div>
}

view MovingParts() {
  meeting_point = hotel.scene.tour.meeting_point

  <door.Mat angle={hotel.scene.floor.door.angle}/>
  <circle class="meeting-point" r="20" transform="translate({shapes.point(meeting_point)})"/>
  <door.Blur door={hotel.scene.floor.door}/>
  <people.Crowd scene={hotel.scene}/>
  <door.Glass angle={hotel.scene.floor.door.angle}/>
  if hotel.followed is some(who) {
    <Spotlight person={hotel.scene.people[who]} door={hotel.scene.floor.door}/>
  }
  if not hotel.has_played { <hint.Arrow/> }
  if hotel.scene.tug is some(held) {
    <Band held={held} person={hotel.scene.people[held.who]}/>
  }
  <circle class="handle" r={drum_radius}/>
}
