// The buttons under the stage, and their keys.
import icons { Icon }
import widgets/shortcuts { Command }
import ../hotel
import ../sim/flywheel { Flywheel }

type Action = fling_counterclockwise | fling_clockwise | brake | reverse | send_guide

const commands: List<Command<Action>> = [
  Command { id: :fling_counterclockwise, label: "Fling counterclockwise", keys: "left" },
  Command { id: :fling_clockwise, label: "Fling clockwise", keys: "right" },
  Command { id: :brake, label: "Put the brake on, or take it off", keys: "b" },
  Command { id: :reverse, label: "Reverse the door", keys: "r" },
  Command { id: :send_guide, label: "Send the guide across", keys: "g" },
]

var listener = shortcuts.Listener()

pub fn press_key(event: KeyEvent) {
  pressed = @listener.press(event, commands) else return
  match pressed {
    :fling_counterclockwise => hotel.fling(:counterclockwise)
    :fling_clockwise => hotel.fling(:clockwise)
    :brake => hotel.toggle_brake()
    :reverse => hotel.reverse()
    :send_guide => hotel.send_guide_across()
  }
}

pub view Controls() {
  <footer>
    <Speed door={hotel.scene.flywheel}/>
    <div class="door-buttons" role="group" aria-label="The door">
      <button
        class="primary"
        aria-label="Fling counterclockwise"
        on.click={hotel.fling(:counterclockwise)}
      >
        <Icon name={icons.rotate_ccw}/>"Fling"
      </button>
      <button
        class="brake"
        aria-pressed={hotel.scene.flywheel.is_braked()}
        on.click={hotel.toggle_brake()}
      >
        <Icon name={icons.hand}/>"Brake"
      </button>
      <button on.click={hotel.reverse()}><Icon name={icons.arrow_left_right}/>"Reverse"</button>
      <button class="primary" aria-label="Fling clockwise" on.click={hotel.fling(:clockwise)}>
        <Icon name={icons.rotate_cw}/>"Fling"
      </button>
    </div>
    <div class="tour-buttons" role="group" aria-label="The tour">
      <button class="ghost" on.click={hotel.send_guide_across()}>
        <Icon name={icons.flag_triangle_right}/>
        <span class="words">
          if hotel.scene.tour.side() == :inside { "Send guide out" } else { "Send guide in" }
        </span>
      </button>
    </div>
  </footer>
}

view Speed(door: Flywheel) {
  <p class="speed">
    <strong>"{door.rpm().to_fixed(1)} rpm"</strong>
    <small>
      if door.rpm() < 0.05 {
        "still"
      } else if door.spin > 0.0 {
        "clockwise"
      } else {
        "counterclockwise"
      }
    </small>
  </p>
}
