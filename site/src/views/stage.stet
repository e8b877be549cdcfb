// The view from overhead.
import ../hotel
import ./door
import ./people
import ./scenery

pub view Stage() {
  <div class="stage">
    <svg
      id="stage"
      viewBox="-620 -320 1240 640"
      role="img"
      aria-label="A hotel's revolving door, from above"
    >
      <scenery.Street/>
      <scenery.Lobby/>
      <door.Mat angle={hotel.scene.floor.door.angle}/>
      <people.Crowd people={hotel.scene.people}/>
      <door.Glass angle={hotel.scene.floor.door.angle}/>
      <scenery.Facade/>
    </svg>
  </div>
}
