// The tourists, from above.
import ../sim/cast { Looks }
import ../sim/person { Person }
import ./figure { Oval }
import ./shapes

// A head is drawn facing north, in a circle of this radius.
const head_radius = 20.0

pub fn coat_number(looks: Looks) -> Int {
  if looks.coat == 0 { 0 } else { 1 + (looks.coat - 1) % 11 }
}

pub view Crowd(people: [Person]) {
  for who, person in people key who { <Tourist who={who} person={person}/> }
}

view Tourist(who: Int, person: Person) {
  skin = figure.outline(person.body)

  <g
    id="person-{who}"
    class="person coat-{coat_number(person.profile.looks)} skin-{person.profile.looks.skin % 5}"
    transform="translate({shapes.point(person.position())})"
  >
    <path class="feet" d={shapes.dots([figure.foot(person, -1.0), figure.foot(person, 1.0)])}/>
    <path class="hands" d={shapes.dots([figure.hand(person, -1.0), figure.hand(person, 1.0)])}/>
    <path class="body" d={shapes.blob(skin)}/>
    <g transform={head_transform(figure.head(person.body, skin), person.facing)}>
      <Head looks={person.profile.looks}/>
    </g>
  </g>
}

fn head_transform(oval: Oval, facing: F64) -> Text {
  "translate({shapes.point(oval.middle)}) rotate({shapes.degrees(oval.tilt)})"
    + " scale({(oval.breadth / head_radius).to_fixed(2)} {(oval.depth / head_radius).to_fixed(2)})"
    + " rotate({shapes.degrees(facing - oval.tilt)})"
}

view Head(looks: Looks) {
  <g class="hair-{looks.hair % 5}">
    <circle class="face" cy="-2" r="17"/>
    <path class="eye-whites" d="M -6 -8 h 0 M 6 -8 h 0"/>
    <path class="pupils" d="M -5.6 -9.4 h 0 M 5.6 -9.4 h 0"/>
    <path class="hair" d="M -17.5 -4 A 17.6 17.6 0 1 0 17.5 -4 Q 10 -1 4 2 Q -6 -1 -17.5 -4 Z"/>
    match looks.headwear {
      :hair => <path class="parting" d="M 4 2 Q 5 7 2 11"/>
      :bun => <circle class="hair bun" cy="12" r="7"/>
      :cap => {
        <path class="cap" d="M -15 3 A 15 14 0 0 0 15 3 Z"/>
        <path class="peak" d="M -15 3 Q 0 -9 15 3 Q 0 6 -15 3 Z"/>
      }
      :sun_hat => {
        <ellipse class="straw" cy="7" rx="17.5" ry="11.5"/>
        <ellipse class="straw crown" cy="8.5" rx="9.5" ry="6.5"/>
      }
    }
  </g>
}
