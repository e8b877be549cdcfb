// The view from overhead.
import page { Rect }
import ../hotel
import ../pointer
import ../sim/space { drum_radius }
import ./band { Band }
import ./camera { Camera }
import ./captions { Captions }
import ./card { Card, Spotlight }
import ./door
import ./hint
import ./people
import ./scenery
import ./shapes
import ./speech { Room }

var shot = camera_for_window()

fn camera_for_window() -> Camera {
  (width, height) = Window.size()
  Camera.for_window(width, height)
}

task follow_window {
  loop {
    await Window.wait_for(["resize"])
    @shot = camera_for_window()
  }
}

pub view Stage() {
  var stage_box: Rect? = none
  var card_box: Rect? = none
  var hint_box: Rect? = none
  live covers = [@card_box, @hint_box].filter_map(box => box)
  live room = @stage_box.map(box => Room.measured(@shot, box, @covers))

  task follow_stage {
    await page.watch_rect("#stage", box => { @stage_box = box })
  }

  task follow_card {
    await page.watch_rect(".tourist", box => { @card_box = box })
  }

  task follow_hint {
    await page.watch_rect("p.hint", box => { @hint_box = box })
  }

  <div class="stage" style.--view-width={@shot.width} style.--view-height={@shot.height}>
    // The scenery has a layer of its own, so that it isn't painted again for every frame.
    <svg class="backdrop" viewBox={@shot.view_box()} aria-hidden="true">
      <g transform="rotate({@shot.degrees})"><scenery.Street/><scenery.Lobby/><scenery.Facade/></g>
    </svg>
    <svg
      id="stage"
      class.grabbing={pointer.is_holding_door}
      class.tugging={hotel.scene.tug is not none}
      viewBox={@shot.view_box()}
      role="img"
      aria-label="A tour group at a hotel's revolving door, seen from above"
      on.pointerdown={
        if event.button != 0 { return }
        pointer.down(event.id, @shot.to_world(event), @shot.pixel_size(event))
      }
      on.pointermove={pointer.move(event.id, @shot.to_world(event))}
      on.pointerup={pointer.up(event.id)}
      on.pointercancel={pointer.cancel(event.id)}
    >
      <g transform="rotate({@shot.degrees})"><MovingParts/></g>
      <Captions scene={hotel.scene} shot={@shot} room={@room}/>
    </svg>
    if not hotel.has_played { <hint.Words shot={@shot}/> }
    if hotel.followed is some(who) {
      <Card scene={hotel.scene} who={who} shot={@shot} on.close={hotel.stop_following()}/>
    }
  </div>
}

view MovingParts() {
  meeting_point = hotel.scene.tour.meeting_point

  <door.Mat angle={hotel.scene.floor.door.angle}/>
  <circle class="meeting-point" r="20" transform="translate({shapes.point(meeting_point)})"/>
  <door.Blur door={hotel.scene.floor.door}/>
  <people.Crowd scene={hotel.scene}/>
  <door.Glass angle={hotel.scene.floor.door.angle}/>
  if hotel.followed is some(who) {
    <Spotlight person={hotel.scene.people[who]} door={hotel.scene.floor.door}/>
  }
  if not hotel.has_played { <hint.Arrow/> }
  if hotel.scene.tug is some(held) {
    <Band held={held} person={hotel.scene.people[held.who]}/>
  }
  <circle class="handle" r={drum_radius}/>
}
