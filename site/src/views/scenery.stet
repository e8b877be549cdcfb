// The street and the lobby. None of this moves, and the furniture stands where nobody walks.
import ../sim/space { drum_radius, half_height }

// The scenery runs on well past the view box, so that it fills a window of any shape.
const reach = 3000.0

pub view Street() {
  <pattern id="paving" width="120" height="120" patternUnits="userSpaceOnUse">
    <path fill="#59697e" d="M 0 0 H 120 V 120 H 0 Z"/>
    <path fill="#5e6f84" d="M 0 0 H 60 V 60 H 0 Z M 60 30 H 120 V 90 H 60 Z"/>
    <path
      class="joints"
      d="M 1 0 V 120 M 61 0 V 120 M 0 1 h 60 M 0 61 h 60 M 60 31 h 60 M 60 91 h 60"
    />
  </pattern>
  <radialGradient id="lamplight">
    <stop offset="0.25" stop-color="#ffd98c" stop-opacity="0.55"/>
    <stop offset="1" stop-color="#ffd98c" stop-opacity="0"/>
  </radialGradient>
  <rect class="road" x={-reach} y={-reach} width={reach} height={2.0 * reach}/>
  <rect fill="url(#paving)" x="-575" y={-reach} width="575" height={2.0 * reach}/>
  <path class="curb" d="M -578 {-reach} V {reach}"/>
  <path class="lane" d="M -880 {-reach} V {reach}"/>
  <circle fill="url(#lamplight)" r="560"/>
  <rect class="carpet" x="-556" y="-104" width="400" height="208" rx="5"/>
  <rect class="trim" x="-544" y="-92" width="400" height="184"/>
  <g class="lettering" transform="rotate(90)">
    <text y="486" font-size="13">"★ HOTEL ★"</text>
    <text y="516" font-size="24">"ROTUNDA"</text>
  </g>
  <Coach/>
}

view Coach() {
  <g class="raised" transform="translate(-700 0)">
    <rect fill="#e8a93c" x="-104" y="-330" width="208" height="660" rx="36"/>
    <path class="windows" d="M -95 -280 V 280 M 95 -280 V 280"/>
    <rect fill="#fbeed0" x="-84" y="-296" width="168" height="606" rx="26"/>
    for y in [-230, -50, 130] {
      <rect fill="#dccba5" x="-44" y={y} width="88" height="100" rx="12"/>
    }
  </g>
}

pub view Lobby() {
  <pattern id="marble" width="110" height="110" patternUnits="userSpaceOnUse">
    <path fill="#f5e7c8" d="M 0 0 H 110 V 110 H 0 Z"/>
    <path fill="#e9d4aa" d="M 55 0 L 110 55 L 55 110 L 0 55 Z"/>
    <path fill="#c9a868" d="M 55 49 L 61 55 L 55 61 L 49 55 Z"/>
  </pattern>
  <rect fill="url(#marble)" y={-reach} width={reach} height={2.0 * reach}/>
  <g transform="translate(430 0) scale(0.88)">
    <circle class="rug" r="150"/>
    <circle class="trim" r="138"/>
    for n in 0..16 {
      <path
        class="ray"
        transform="rotate({F64(n) * 22.5})"
        d="M 0 -30 L 9 -96 L 0 -126 L -9 -96 Z"
      />
    }
  </g>
  <Desk/>
  for flip in [1, -1] {
    <g class="raised" transform="scale(1 {flip}) translate(330 {half_height + 6.0})">
      <rect fill="#8a3340" width="200" height="80" rx="20"/>
      for x in [18, 73, 128] {
        <rect fill="#b5485a" x={x} y="-3" width="53" height="60" rx="10"/>
      }
    </g>
  }
}

view Desk() {
  <g class="raised" transform="translate(572 0)">
    <rect fill="#6b4029" y="-160" width="76" height="320" rx="22"/>
    <rect class="trim" x="7" y="-153" width="62" height="306" rx="16"/>
    <path fill="#fff7e6" d="M 16 20 h 28 v 21 h -28 Z m 0 22 h 28 v 21 h -28 Z"/>
    <circle fill="#e2b659" cx="28" cy="-50" r="10"/>
    <circle fill="#fff3cf" cx="28" cy="-50" r="3"/>
  </g>
}

// The hotel's wall on each side of the drum, and the palms that mark the edges of the floor.
pub view Facade() {
  for flip in [1, -1] {
    <g transform="scale(1 {flip})">
      <rect class="wall" x="-14" y={drum_radius + 8.0} width="28" height={reach}/>
      for x in [-480, -270, -66, 66, 250, 590] {
        <g transform="translate({x} {half_height + 34.0}) rotate({x})"><Palm/></g>
      }
    </g>
  }
}

view Palm() {
  <circle class="pot" r="25"/>
  for n in 0..12 {
    <path
      fill={if n < 7 { "#2f7d55" } else { "#55ab6b" }}
      transform={if n < 7 { "rotate({n * 51})" } else { "rotate({n * 72}) scale(0.68)" }}
      d="M 0 0 Q -17 -28 4 -54 Q 15 -26 0 0 Z"
    />
  }
}
