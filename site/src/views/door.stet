// The door is drawn in two layers, so that people can go between them.
import ../rules/plan { Arc, Bearing, Compartment, Door, half_mouth, quarter_turn }
import ../sim/space { drum_radius }
import ./shapes

pub table letter(compartment: Compartment) -> Str {
  0    => "A"
  1    => "B"
  2    => "C"
  else => "D"
}

fn rotation(angle: Bearing) -> Text { "rotate({shapes.degrees(space.radians(angle))})" }

// The mat turns with the wings, and has a color and a letter for each compartment.
pub view Mat(angle: Bearing) {
  <circle class="threshold" r={drum_radius + 3.0}/>
  <g class="mat" transform={rotation(angle)}>
    for n in 0..4 {
      <g class="compartment-{n}" transform="rotate({n * 90})">
        <path d={sector(Arc { from: 0, to: quarter_turn })}/>
        <text transform="rotate(45)" y="-112">{letter(n)}</text>
      </g>
    }
  </g>
  <circle class="inlay" r={drum_radius - 16.0}/>
  <circle class="inlay" r="56"/>
}

// A fast wing leaves a blur behind it, made of where it was a few ticks ago.
pub view Blur(door: Door) {
  <g class="blur" transform={rotation(door.angle)}>
    for ticks in [3, 6, 10] { <path d={swept_by_wings(-door.turn * ticks)}/> }
  </g>
}

fn swept_by_wings(angle: Int) -> Text {
  List
    .filled_by(4, n => {
      wing = n * quarter_turn
      sector(Arc { from: wing + min(angle, 0), to: wing + max(angle, 0) })
    })
    .join(" ")
}

fn sector(arc: Arc) -> Text { shapes.curve(arc, drum_radius) + " L 0 0 Z" }

pub view Glass(angle: Bearing) {
  wall = Arc { from: half_mouth - quarter_turn, to: quarter_turn - half_mouth }

  <g class="wings" transform={rotation(angle)}>
    for n in 0..4 {
      <g transform="rotate({n * 90})">
        <path class="frame" d="M 0 0 V {-drum_radius}"/>
        <path class="pane" d="M 0 0 V {10.0 - drum_radius}"/>
        <path class="push-plate" d="M 0 -120 v -38"/>
      </g>
    }
    <circle class="hub" r="15"/>
    <path class="hub-star" d="M 0 -10 L 3 -3 L 10 0 L 3 3 L 0 10 L -3 3 L -10 0 L -3 -3 Z"/>
  </g>
  for n in 0..2 {
    <g class="drum" transform="rotate({n * 180})">
      <path class="frame" d={shapes.curve(wall, drum_radius)}/>
      <path class="pane" d={shapes.curve(wall, drum_radius)}/>
    </g>
  }
}
