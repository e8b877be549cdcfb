// What floats over people's heads. It stays upright, whichever way the scene is turned.
import ../sim/cast
import ../sim/mood { mood_of }
import ../sim/person { Person }
import ../sim/space { Vector }
import ../sim/world { World }
import ./camera { Camera }
import ./shapes
import ./speech { Bubbles, Line, Room }

pub view Captions(scene: World, shot: Camera, room: Room?) {
  <g class="captions">
    for who, person in scene.people key who {
      match mood_of(scene, who) {
        :worried => <text class="question" transform={above(person, shot)}>"?"</text>
        :startled => <text class="exclamation" transform={above(person, shot)}>"!"</text>
        :delighted => <path
          class="heart"
          transform={above(person, shot)}
          d="M 0 2 C -22 -12 -7 -26 0 -14 C 7 -26 22 -12 0 2 Z"
        />
        else => {}
      }
    }
    <g class="flag" transform={above(scene.people[cast.guide], shot)}>
      <path class="pole" d="M 0 6 V -50"/>
      <path class="pennant" d="M 1 -50 Q 22 -52 48 -36 Q 22 -30 1 -19 Z"/>
      <circle cx="16" cy="-37" r="5"/>
    </g>
    if room is some(measured) { <Bubbles lines={lines_in(scene, shot)} room={measured}/> }
  </g>
}

fn lines_in(scene: World, shot: Camera) -> List<Line> {
  scene.chatter.remarks.map(remark => {
    lift = Vector { y: if remark.who == cast.guide { 52.0 } else { 14.0 } }
    Line { who: remark.who, words: remark.words, tip: crown(scene.people[remark.who], shot) - lift }
  })
}

fn crown(person: Person, shot: Camera) -> Vector {
  shot.to_screen(person.position()) - Vector { y: person.body.radius * 0.75 }
}

fn above(person: Person, shot: Camera) -> Text { "translate({shapes.point(crown(person, shot))})" }
