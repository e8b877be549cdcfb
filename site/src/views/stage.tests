// Plays roughly with the page, and checks the people on it against the referee's spots and glass.
import test_tabs { css }
import ../helpers/picture { laid_out, misfit, shapes_of, shapes_of_each, turned }
import ../helpers/reading { position_of }
import ../helpers/twin { Key, Twin }
import ../hotel { Booking }
import ../sim/cast { Headwear }
import ../sim/person { Person }
import ../sim/space { Vector }
import ./figure

with test_tabs

// Each key is followed by this many tenths of a second.
const thrashing: List<(Key, Int)> = [
  (:b, 15), (:left, 2), (:left, 2), (:left, 1), (:r, 3), (:right, 4), (:b, 20), (:b, 30),
  (:right, 2), (:right, 3), (:r, 4), (:b, 30), (:left, 2), (:left, 2), (:left, 2), (:left, 2),
  (:r, 6),
]

// Whether the line from a to b crosses the wing that runs from the axle to `tip`.
fn crosses_wing(a: Vector, b: Vector, tip: Vector) -> Bool {
  tip.cross(a) * tip.cross(b) < 0.0 and (b - a).cross(-a) * (b - a).cross(tip - a) < 0.0
}

// The curved glass ends 133.8 cm north and south of the axle.
fn crosses_drum(a: Vector, b: Vector) -> Bool {
  (from, to) = (a.length() - 200.0, b.length() - 200.0)
  from * to < 0.0 and (a + (b - a) * (from / (from - to))).y.abs() > 133.8
}

fn crosses_glass(both: Twin, a: Vector, b: Vector) -> Bool {
  crosses_drum(a, b)
    or [0, 1, 2, 3].any(n => crosses_wing(a, b, both.point(200.0, both.wing_degrees(n))))
}

// Whether a round body of this radius would stick through the glass.
fn is_by_glass(both: Twin, who: Int, radius: F64) -> Bool {
  here = both.spot_of(who)
  List
    .filled_by(24, n => here + both.point(radius, F64(n) * 15.0))
    .any(rim => crosses_glass(both, here, rim))
}

test "everyone in each group is drawn once, on the spot that the referee gave them" {
  set_time_limit(240s)
  (booking, size) = each((Booking.minibus, 9), (Booking.coach, 21), (Booking.cruise, 33))
  var both = Twin.with_group(booking)
  both.play(50)
  for (key, tenths) in thrashing {
    both.press(key)
    both.play(tenths)
    expect both.tab.count(css(".person")) == size
    for who in 0..size {
      expect both.tab.count(css("#person-{who}")) == 1
      expect position_of(both.tab, who).distance_to(both.spot_of(who)) < 0.1
    }
  }
}

table parts_of(headwear: Headwear) -> Str {
  :hair    => "parting"
  :bun     => "hair bun"
  :cap     => "cap, peak"
  :sun_hat => "straw, straw crown"
}

fn check_soft_parts(both: Twin, who: Int) {
  parts = shapes_of(both.tab, "#person-{who}", steps: 12)
  headwear = parts_of(both.scene.people[who].profile.looks.headwear)
  expect parts.map(part => part.class).join(", ")
    == "feet, hands, body, face, eye-whites, pupils, hair, {headwear}"
  for part in parts {
    expect not part.points.any(point => crosses_glass(both, both.spot_of(who), point))
  }
}

test "no body, face, hair, hat, hand, foot or arm on the page reaches through the glass" {
  set_time_limit(240s)
  var both = Twin(1280, 800), flattened = 0
  both.play(50)
  for (key, tenths) in thrashing + thrashing {
    both.press(key)
    both.play(tenths)
    for who, person in both.scene.people {
      if not is_by_glass(both, who, person.body.radius * 1.5) { continue }
      if is_by_glass(both, who, person.body.radius * 0.8) { flattened += 1 }
      check_soft_parts(both, who)
    }

    for arms in shapes_of_each(both.tab, "arms") {
      expect not crosses_glass(both, arms.points[0], arms.points[1])
    }
  }

  // This would show nothing unless people were often pressed hard against it.
  expect flattened >= 20
}

// Whether a wing presses on one of someone's ears, hard enough to flatten their head.
fn is_squashed_sideways(person: Person) -> Bool {
  person.body.touches.any(touch => {
    touch.is_wing
      and touch.room < 0.7 * person.body.radius
      and touch.direction.cross(Vector.toward(person.facing)).abs() > 0.9
  })
}

test "hair and hats stay on their wearer's side of a wing that squashes them sideways" {
  set_time_limit(240s)
  var both = Twin.with_group(:cruise), checked = List<Headwear>()
  both.play(50)
  for (key, tenths) in thrashing {
    both.press(key)
    for _ in 0..tenths {
      both.play(1)
      for who, person in both.scene.people {
        headwear = person.profile.looks.headwear
        if is_squashed_sideways(person) and checked.count(other => other == headwear) < 10 {
          check_soft_parts(both, who)
          checked.push(headwear)
        }
      }
    }
  }

  expect Headwear.all.all(headwear => checked.has(headwear))
}

// rough.tests keeps the oval to its side of the wings at every tick, whichever way the head faces.
test "all of each head, with its hair and hat, is within its oval, styles and all" {
  set_time_limit(240s)
  both = Twin(1280, 800)
  for headwear in Headwear.all {
    who = both.scene.people.find_where(person => person.profile.looks.headwear == headwear)
      else panic("nobody wears that")
    body = both.scene.people[who].body
    oval = figure.head(body, figure.outline(body))
    parts = shapes_of(both.tab, "#person-{who} > g", steps: 12)

    // Everyone starts out facing east, so a browser's boxes fit these shapes closely.
    boxes = laid_out(both.tab, "#person-{who} > g > g > :not(.eye-whites, .pupils)")
    for n, part in parts.filter(part => part.class is not "eye-whites" | "pupils") {
      expect misfit(boxes[n], part.points) < 0.5
    }

    for point in parts.flat_map(part => part.points) {
      offset = turned(point - both.spot_of(who) - oval.middle, -oval.tilt)
      expect (offset.x / oval.breadth).hypot(offset.y / oval.depth) <= 1.0
    }
  }
}

test "with its styles applied, a browser puts the bodies where their paths say" {
  set_time_limit(240s)
  var both =
    Twin.with_group(each(Booking.minibus, Booking.coach, Booking.cruise), width: each(1280, 390))
  both.play(60)
  boxes = laid_out(both.tab, ".body")
  expect boxes.size == both.scene.people.size
  for who, box in boxes {
    expect misfit(box, shapes_of(both.tab, "#person-{who}")[2].points) < 1.0

    // The box has the referee's spot inside it.
    expect misfit(box, [box[0], box[1], both.spot_of(who)]) == 0.0
  }
}
