// A closer look at one person, which shows how they size up the door.
import icons { Icon }
import ../rules/gap
import ../rules/plan { Door }
import ../sim/person { Person }
import ../sim/space { drum_radius }
import ../sim/story { story_of }
import ../sim/world { World }
import ./camera { Camera }
import ./door as door_view
import ./shapes

// The gauge is as long as this many centimeters, which is a little more than a whole mouth.
const gauge_length = 300

// The card is over the lobby while the person is in the street, and the other way round. During a
// ride, it stays where it was.
pub view Card(scene: World, who: Int, shot: Camera, on.close) {
  person = scene.people[who]
  build = person.profile.build

  <section
    class="tourist {shot.name}-shot coat-{person.profile.party}"
    class.over-lobby={person.last_side() == :outside}
    aria-label="About {person.profile.name}"
  >
    <h2>{person.profile.name}</h2>
    <button class="ghost icon small" aria-label="Stop following" on.click={on.close()}>
      <Icon name={icons.x}/>
    </button>
    <p class="build">"{build.girth} cm wide · {build.pace} cm/s · {build.nerve}% nerve"</p>
    <p class="story">{story_of(scene, who)}</p>
    if person.place is :door(compartment) {
      <p class="verdict">"In compartment {door_view.letter(compartment)}."</p>
    } else {
      <Verdict person={person} door={scene.floor.door}/>
    }
  </section>
}

view Verdict(person: Person, door: Door) {
  seen = gap.width_seen(door, person.spot)
  needed = gap.width_needed(person.profile.build, door.turn)
  dares = gap.looks_wide_enough(door, person.spot, person.profile.build)

  <div class="verdict" class.dares={dares}>
    <p>
      "Sees {seen} cm, needs {needed} cm. "
      <strong>
        if dares { "Wide enough." } else { "Too narrow." }
      </strong>
    </p>
    <svg
      class="gauge"
      viewBox="0 0 {gauge_length} 12"
      preserveAspectRatio="none"
      aria-hidden="true"
    >
      <rect class="track" y="3" width={gauge_length} height="6" rx="3"/>
      <rect class="seen" y="3" width={seen} height="6" rx="3"/>
      <path class="needed" d="M {min(needed, gauge_length)} 0 v 12"/>
    </svg>
  </div>
}

// Marks the person on the stage, and the opening that they're judging.
pub view Spotlight(person: Person, door: Door) {
  if not person.spot.is_in_drum() and gap.opening(door, person.spot) is some(arc) {
    <path
      class="opening"
      class.dares={gap.looks_wide_enough(door, person.spot, person.profile.build)}
      d={shapes.curve(arc, drum_radius)}
    />
  }
  <g class="halo" transform="translate({shapes.point(person.position())})">
    for _ in 0..2 { <circle r={person.body.radius + 8.0}/> }
  </g>
}
