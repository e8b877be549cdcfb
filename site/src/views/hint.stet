// Shows a newcomer what to do.
import ./camera { Camera }

// The arrow lies well within the door, so that a finger can't land on it and miss.
pub view Hint(shot: Camera) {
  <g class="hint">
    <path
      transform="rotate({shot.degrees})"
      d="M 90 -144 A 170 170 0 0 0 -90 -144 m 8 -19 l -8 19 l 21 1"
    />
    <rect x="-124" y="-294" width="248" height="38" rx="19"/>
    <text y="-268">"Drag the door to spin it"</text>
  </g>
}
