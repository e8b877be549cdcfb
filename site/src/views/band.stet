// The stretchy band that runs from someone's collar to the pointer.
import ../sim/person { Person }
import ../sim/tug { Tug, slipping_length }
import ./shapes

// It gets thinner as it stretches, and turns red when the collar is about to slip.
pub view Band(held: Tug, person: Person) {
  offset = held.pointer - person.position()
  collar = person.position() + offset.limited_to(person.body.extent(offset.with_length(1.0)) * 0.8)
  width = 12.0 - 7.0 * min(offset.length() / slipping_length, 1.0)
  line = "M {shapes.point(collar)} L {shapes.point(held.pointer)}"

  <g class="band" class.slipping={offset.length() > slipping_length}>
    <path class="edge" stroke-width={(width + 4.0).to_fixed(1)} d={line}/>
    <path class="elastic" stroke-width={width.to_fixed(1)} d={line}/>
    <circle r="5" transform="translate({shapes.point(held.pointer)})"/>
  </g>
}
