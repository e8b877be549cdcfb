// The tourists, from above.
import ../sim/cast { Looks }
import ../sim/mood { Mood, mood_of }
import ../sim/pair
import ../sim/person { Person }
import ../sim/space { Vector }
import ../sim/world { World }
import ./figure { Oval }
import ./shapes

// A head is drawn facing north, in a circle of this radius.
const head_radius = 20.0

pub view Crowd(scene: World) {
  holding = scene.pairs.filter(two => two.bond is :holding)
  hanging = List.filled_by(scene.people.size, who => who).filter(who => scene.is_hanging_on(who))

  <path class="shadows" d={scene.people.map(person => shadow(person)).join(" ")}/>
  for two in holding key two.first {
    <Arms first={scene.people[two.first]} second={scene.people[two.second]}/>
  }
  for who in hanging {
    <Handhold person={scene.people[who]} companions={companions_of(scene, who)}/>
  }
  for who in 0..scene.people.size { <Tourist scene={scene} who={who}/> }
  for two in holding key two.first {
    <Clasp first={scene.people[two.first]} second={scene.people[two.second]}/>
  }
}

// A squashed person's shadow shrinks, so that it doesn't spill past the glass.
fn shadow(person: Person) -> Text {
  radius = person.body.radius / (1.0 + 2.0 * person.body.squash())
  shapes.disk(person.position() + Vector { x: -3.0, y: 4.0 }, radius)
}

// Arms get thinner as they stretch.
view Arms(first: Person, second: Person) {
  strain = max(pair.gap_between(first, second), 0.0) / pair.breaking_gap

  <path
    class="arms coat-{first.profile.party}"
    stroke-width={(14.0 - 9.0 * strain).to_fixed(1)}
    d="M {shapes.point(first.position())} L {shapes.point(second.position())}"
  />
}

// Where the people are whose hands someone is holding.
fn companions_of(scene: World, who: Int) -> List<Vector> {
  scene.held_by(who).map(other => scene.people[other].position())
}

view Handhold(person: Person, companions: [Vector]) {
  arms = figure.arms_to_hub(person, companions)
  lines = arms.map(((shoulder, hand)) => "M {shapes.point(shoulder)} L {shapes.point(hand)}")

  <g class="handhold coat-{person.profile.party} skin-{person.profile.looks.skin}">
    <path class="sleeve-edges" d={lines.join(" ")}/>
    <path class="sleeves" d={lines.join(" ")}/>
    <path class="hands" d={shapes.dots(arms.map(arm => arm.1))}/>
  </g>
}

view Clasp(first: Person, second: Person) {
  offset = second.position() - first.position()
  middle =
    first.position() + offset * (first.body.radius / (first.body.radius + second.body.radius))

  <path
    class="hands skin-{first.profile.looks.skin}"
    d={shapes.dots([middle - offset.with_length(3.0)])}
  />
  <path
    class="hands skin-{second.profile.looks.skin}"
    d={shapes.dots([middle + offset.with_length(3.0)])}
  />
}

view Tourist(scene: World, who: Int) {
  person = scene.people[who]
  companions = companions_of(scene, who)
  hands = if scene.is_hanging_on(who) { [] } else { figure.free_hands(person, companions) }
  skin = figure.outline(person.body)

  <g
    id="person-{who}"
    class="person coat-{person.profile.party} skin-{person.profile.looks.skin}"
    transform="translate({shapes.point(person.position())})"
  >
    <path class="feet" d={shapes.dots([figure.foot(person, -1.0), figure.foot(person, 1.0)])}/>
    <path class="hands" d={shapes.dots(hands)}/>
    <path class="body" d={shapes.blob(skin)}/>
    <g transform={head_transform(figure.head(person.body, skin), person.facing)}>
      <Head looks={person.profile.looks} feeling={mood_of(scene, who)}/>
    </g>
  </g>
}

fn head_transform(oval: Oval, facing: F64) -> Text {
  "translate({shapes.point(oval.middle)}) rotate({shapes.degrees(oval.tilt)})"
    + " scale({(oval.breadth / head_radius).to_fixed(2)} {(oval.depth / head_radius).to_fixed(2)})"
    + " rotate({shapes.degrees(facing - oval.tilt)})"
}

// The lines that are drawn on the whites of the eyes.
table eyes(feeling: Mood) -> Str {
  :calm      => "M -5.6 -9.4 h 0 M 5.6 -9.4 h 0"
  :startled  => "M -6 -8.5 h 0 M 6 -8.5 h 0"
  :worried   => "M -6 -8 h 0 M 6 -8 h 0"
  :delighted => "M -9 -9.5 q 3 5 6 0 M 3 -9.5 q 3 5 6 0"
  :squashed  => "M -8.5 -10.5 l 5 2.5 l -5 2.5 M 8.5 -10.5 l -5 2.5 l 5 2.5"
  :dizzy     => "M -6 -8 a 1 1 0 0 1 2 0 a 2.4 2.4 0 0 1 -4.8 0 a 3.4 3.4 0 0 1 5 -3 M 6 -8 a 1 1 0 0 1 2 0 a 2.4 2.4 0 0 1 -4.8 0 a 3.4 3.4 0 0 1 5 -3"
}

view Head(looks: Looks, feeling: Mood) {
  <g class="hair-{looks.hair} mood-{feeling.name}">
    <circle class="face" cy="-2" r="17"/>
    <path class="eye-whites" d="M -6 -8 h 0 M 6 -8 h 0"/>
    <path class="pupils" d={eyes(feeling)}/>
    <path class="hair" d="M -17.5 -4 A 17.6 17.6 0 1 0 17.5 -4 Q 10 -1 4 2 Q -6 -1 -17.5 -4 Z"/>
    match looks.headwear {
      :hair => <path class="parting" d="M 4 2 Q 5 7 2 11"/>
      :bun => <circle class="hair bun" cy="12" r="7"/>
      :cap => {
        <path class="cap" d="M -15 3 A 15 14 0 0 0 15 3 Z M 0 9 a 1.5 1.5 0 1 0 0.1 0"/>
        <path class="peak" d="M -15 3 Q 0 -9 15 3 Q 0 6 -15 3 Z"/>
      }
      :sun_hat => {
        <ellipse class="straw" cy="7" rx="17.5" ry="11.5"/>
        <ellipse class="straw crown" cy="8.5" rx="9.5" ry="6.5"/>
      }
    }
  </g>
}
