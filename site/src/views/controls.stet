// The buttons under the stage, and their keys.
import icons { Icon }
import widgets/menus
import widgets/shortcuts { Command }
import widgets/tooltips
import ../hotel { Booking }
import ../pointer
import ../rules/plan { Place, Side }
import ../sim/cast
import ../sim/flywheel { Flywheel }
import ./help { Help }

type Action =
  | fling_counterclockwise
  | fling_clockwise
  | brake
  | reverse
  | send_guide
  | shift_guide
  | meet
  | toss
  | pause
  | help

const commands: List<Command<Action>> = [
  Command { id: :fling_counterclockwise, label: "Fling counterclockwise", keys: "left" },
  Command { id: :fling_clockwise, label: "Fling clockwise", keys: "right" },
  Command { id: :brake, label: "Put the brake on, or take it off", keys: "b" },
  Command { id: :reverse, label: "Reverse the door", keys: "r" },
  Command { id: :send_guide, label: "Send the guide across", keys: "g" },
  Command { id: :shift_guide, label: "Shift the guide to another spot", keys: "s" },
  Command { id: :meet, label: "Meet the next person", keys: "m" },
  Command { id: :toss, label: "Toss whoever's card is open toward the axle", keys: "t" },
  Command { id: :pause, label: "Pause or play", keys: "p" },
  Command { id: :help, label: "Show this help", keys: "?" },
]

var listener = shortcuts.Listener()
var shows_help = false

pub fn press_key(event: KeyEvent) {
  pressed = @listener.press(event, commands) else return
  if event.repeat and pressed is not :fling_counterclockwise | :fling_clockwise { return }
  match pressed {
    :fling_counterclockwise => hotel.fling(:counterclockwise)
    :fling_clockwise => hotel.fling(:clockwise)
    :brake => hotel.toggle_brake()
    :reverse => hotel.reverse()
    :send_guide => hotel.send_guide_across()
    :shift_guide => hotel.send_guide_along()
    :meet => hotel.follow_next()
    :toss => toss_followed()
    :pause => hotel.toggle_pause()
    :help => show_help()
  }
}

fn toss_followed() {
  if hotel.followed is some(who) and pointer.slid != who { hotel.toss(who) }
}

fn book(booking: Booking) {
  pointer.interrupt(:new_group)
  hotel.book(booking)
}

fn show_help() {
  @shows_help = true
  pointer.interrupt(:cutoff)
}

pub view Controls() {
  <footer>
    <Speed door={hotel.scene.flywheel}/>
    <DoorButtons/>
    <TourButtons/>
  </footer>
  <tooltips.Tooltips/>
  if @shows_help {
    <Help on.close={@shows_help = false}><shortcuts.Sheet commands={commands}/></Help>
  }
}

view DoorButtons() {
  <div class="door-buttons" role="group" aria-label="The door">
    <button
      class="primary"
      aria-label="Fling counterclockwise"
      on.click={hotel.fling(:counterclockwise)}
    >
      <Icon name={icons.rotate_ccw}/>"Fling"
    </button>
    <button
      class="brake"
      aria-pressed={hotel.scene.flywheel.is_braked()}
      on.click={hotel.toggle_brake()}
    >
      <Icon name={icons.hand}/>"Brake"
    </button>
    <button on.click={hotel.reverse()}><Icon name={icons.arrow_left_right}/>"Reverse"</button>
    <button class="primary" aria-label="Fling clockwise" on.click={hotel.fling(:clockwise)}>
      <Icon name={icons.rotate_cw}/>"Fling"
    </button>
  </div>
}

table errand_for(guide: Place, heading: Side) -> Str {
  :floor(:inside)  | :inside  => "Send guide out"
  :floor(:outside) | :outside => "Send guide in"
  _                | _        => "Call guide back"
}

view TourButtons() {
  live errand = errand_for(hotel.scene.people[cast.guide].place, hotel.scene.tour.side())
  live pause_label = if hotel.is_paused { "Play" } else { "Pause" }

  <div class="tour-buttons" role="group" aria-label="The tour">
    <button class="ghost" data-tip="The group will follow her" on.click={hotel.send_guide_across()}>
      <Icon name={icons.flag_triangle_right}/><span class="words">{@errand}</span>
    </button>
    <menus.Menu class="ghost">
      view label() {
        <Icon name={icons.bus}/><span class="words">"New group"</span>
      }
      for booking in Booking.all {
        <menus.MenuItem on.click={book(booking)}>
          "{booking.label} of {booking.size}"
        </menus.MenuItem>
      }
    </menus.Menu>
    <button
      class="ghost icon"
      aria-label="Meet someone"
      data-tip="Meet the next person"
      on.click={hotel.follow_next()}
    >
      <Icon name={icons.user_search}/>
    </button>
    <button
      class={if hotel.is_paused { "primary icon" } else { "ghost icon" }}
      aria-label={@pause_label}
      data-tip={@pause_label}
      on.click={hotel.toggle_pause()}
    >
      <Icon name={if hotel.is_paused { icons.play } else { icons.pause }}/>
    </button>
    <button class="ghost icon" aria-label="Help" data-tip="How to play" on.click={show_help()}>
      <Icon name={icons.circle_question_mark}/>
    </button>
  </div>
}

view Speed(door: Flywheel) {
  <p class="speed">
    <strong>"{door.rpm().to_fixed(1)} rpm"</strong>
    <small>
      if door.rpm() < 0.05 {
        "still"
      } else if door.spin > 0.0 {
        "clockwise"
      } else {
        "counterclockwise"
      }
    </small>
  </p>
}
