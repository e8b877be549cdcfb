// The buttons under the stage, and their keys.
import icons { Icon }
import widgets/shortcuts { Command }
import ../hotel
import ../sim/flywheel { Flywheel }

type Action = fling_counterclockwise | fling_clockwise | brake | reverse

const commands: List<Command<Action>> = [
  Command { id: :fling_counterclockwise, label: "Fling counterclockwise", keys: "left" },
  Command { id: :fling_clockwise, label: "Fling clockwise", keys: "right" },
  Command { id: :brake, label: "Put the brake on, or take it off", keys: "b" },
  Command { id: :reverse, label: "Reverse the door", keys: "r" },
]

var listener = shortcuts.Listener()

pub fn press_key(event: KeyEvent) {
  pressed = @listener.press(event, commands) else return
  match pressed {
    :fling_counterclockwise => hotel.fling(:counterclockwise)
    :fling_clockwise => hotel.fling(:clockwise)
    :brake => hotel.toggle_brake()
    :reverse => hotel.reverse()
  }
}

pub view Controls() {
  <footer>
    <Speed door={hotel.scene.flywheel}/>
    <div class="door-buttons" role="group" aria-label="The door">
      <button
        class="primary"
        aria-label="Fling counterclockwise"
        on.click={hotel.fling(:counterclockwise)}
      >
        <Icon name={icons.rotate_ccw}/>"Fling"
      </button>
      <button
        class="brake"
        aria-pressed={hotel.scene.flywheel.is_braked()}
        on.click={hotel.toggle_brake()}
      >
        <Icon name={icons.hand}/>"Brake"
      </button>
      <button on.click={hotel.reverse()}><Icon name={icons.arrow_left_right}/>"Reverse"</button>
      <button class="primary" aria-label="Fling clockwise" on.click={hotel.fling(:clockwise)}>
        <Icon name={icons.rotate_cw}/>"Fling"
      </button>
    </div>
  </footer>
}

view Speed(door: Flywheel) {
  <p class="speed">
    <strong>"{door.rpm().to_fixed(1)} rpm"</strong>
    <small>
      if door.rpm() < 0.05 {
        "still"
      } else if door.spin > 0.0 {
        "clockwise"
      } else {
        "counterclockwise"
      }
    </small>
  </p>
}
