// What floats over people's heads. It stays upright, whichever way the scene is turned.
import ../sim/cast
import ../sim/mood { mood_of }
import ../sim/person { Person }
import ../sim/space { Vector }
import ../sim/world { World }
import ./camera { Camera }
import ./shapes

pub view Captions(scene: World, shot: Camera) {
  <g class="captions">
    for who, person in scene.people key who {
      match mood_of(scene, who) {
        :worried => <text class="question" transform={above(person, shot)}>"?"</text>
        :startled => <text class="exclamation" transform={above(person, shot)}>"!"</text>
        :delighted => <path
          class="heart"
          transform={above(person, shot)}
          d="M 0 2 C -22 -12 -7 -26 0 -14 C 7 -26 22 -12 0 2 Z"
        />
        else => {}
      }
    }
    <g class="flag" transform={above(scene.people[cast.guide], shot)}>
      <path class="pole" d="M 0 6 V -50"/>
      <path class="pennant" d="M 1 -50 Q 22 -52 48 -36 Q 22 -30 1 -19 Z"/>
      <circle cx="16" cy="-37" r="5"/>
    </g>
    for remark in scene.chatter.remarks {
      lift = Vector { y: if remark.who == cast.guide { 52.0 } else { 14.0 } }
      <Bubble words={remark.words} tip={crown(scene.people[remark.who], shot) - lift} shot={shot}/>
    }
  </g>
}

fn crown(person: Person, shot: Camera) -> Vector {
  shot.to_screen(person.position()) - Vector { y: person.body.radius * 0.75 }
}

fn above(person: Person, shot: Camera) -> Text { "translate({shapes.point(crown(person, shot))})" }

// SVG can't size a box to its text, so the text is fitted to a box that's about right.
view Bubble(words: Str, tip: Vector, shot: Camera) {
  text_width = 6.0 + F64(words.size) * 8.6
  half = text_width / 2.0 + 12.0
  limit = shot.width / 2.0 - half * shot.text_zoom - 4.0
  x = (tip.x.clamp(-limit, limit) - tip.x) / shot.text_zoom
  anchor = Vector { x: tip.x, y: max(tip.y, 50.0 * shot.text_zoom - shot.height / 2.0) }

  <g transform="translate({shapes.point(anchor)}) scale({shot.text_zoom})">
    <g class="bubble">
      <rect x={x - half} y="-42" width={2.0 * half} height="32" rx="14"/>
      <path d="M -7 -11.5 L 0 0 L 7 -11.5"/>
      <text x={x} y="-20" textLength={text_width} lengthAdjust="spacingAndGlyphs">{words}</text>
    </g>
  </g>
}
