// Shows a newcomer what to do.
import ./camera { Camera }

// This lies well within the door, so that a finger can't land on it and miss.
pub view Arrow() {
  <g class="hint"><path d="M 90 -144 A 170 170 0 0 0 -90 -144 m 8 -19 l -8 19 l 21 1"/></g>
}

// These aren't part of the picture, since they would shrink with it.
pub view Words(shot: Camera) {
  <p class="hint {shot.name}-shot">
    <span>"Drag the"</span>" "<span>"door to"</span>" "<span>"spin it"</span>
  </p>
}
