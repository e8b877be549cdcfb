import test_tabs
import ../helpers/picture { Shape, laid_out, misfit, shape_of, shapes_of, shapes_of_each }
import ../helpers/twin { Twin }
import ../sim/space { Vector }

with test_tabs

// Points are drawn to a millimeter.
fn check_course(shape: Shape, course: [Vector]) {
  expect shape.points.size == course.size
  for n, point in shape.points { expect point.distance_to(course[n]) < 0.1 }
}

test "the four wings are drawn where the referee has them, in a wide window or a tall one" {
  set_time_limit(120s)
  var both = Twin(each(1280, 390), 800)
  for key in [twin.Key.right, :right, :r, :left, :b] {
    both.press(key)
    both.play(7)
    seen = shapes_of(both.tab, ".wings")
    for (part, from, to) in [
      ("frame", 0.0, 200.0), ("pane", 0.0, 190.0), ("push-plate", 120.0, 158.0),
    ] {
      wings = seen.filter(shape => shape.class == part)
      expect wings.size == 4
      for n, wing in wings {
        check_course(wing, [from, to].map(distance => both.point(distance, both.wing_degrees(n))))
      }
    }
  }
}

test "the curved glass runs from one of the referee's mouths to the other, and doesn't turn" {
  set_time_limit(120s)
  var both = Twin(each(1280, 390), 800)
  both.press(:right)
  both.play(5)
  (lobby, street) = (plan.Side.inside.mouth(), plan.Side.outside.mouth())
  ends = [(street.to - plan.full_turn, lobby.from), (lobby.to, street.from)]
  for part in ["frame", "pane"] {
    walls = shapes_of_each(both.tab, "drum").filter(shape => shape.class == part)
    expect walls.size == 2
    for n, (from, to) in ends {
      check_course(
        walls[n],
        [from, (from + to) / 2, to].map(angle => both.point(200.0, F64(angle) / 10_000.0)),
      )
    }
  }
}

test "each compartment's color and letter lie between its own two wings" {
  var both = Twin(each(1280, 390), 800)
  both.press(:right)
  both.play(5)
  for n in 0..4 {
    rim = [0.0, 45.0, 90.0].map(degrees => both.point(200.0, both.wing_degrees(n) + degrees))
    check_course(shape_of(both.tab, "g.compartment-{n} > path"), rim + [Vector {}])
    check_course(shape_of(both.tab, "g.compartment-{n} > text"), [
      both.point(112.0, both.wing_degrees(n) + 45.0),
    ])
  }
}

test "with its styles applied, a browser puts the glass and the hotel's wall in those places too" {
  set_time_limit(120s)
  var both = Twin(each(1280, 390), 800)
  both.press(:right)
  both.play(4)
  for (part, length) in [("frame", 200.0), ("pane", 190.0)] {
    wings = laid_out(both.tab, ".wings .{part}")
    for n in 0..4 {
      expect misfit(wings[n], [Vector {}, both.point(length, both.wing_degrees(n))]) < 0.2
    }
  }

  for n, middle in [0.0, 180.0] {
    curve = [-48.0, 0.0, 48.0].map(degrees => both.point(200.0, middle + degrees))
    for part in ["frame", "pane"] {
      expect misfit(laid_out(both.tab, ".drum .{part}")[n], curve) < 0.2
    }

    // The wall is 28 cm thick, and runs from the drum's frame to well beyond the window.
    across = both.point(14.0, 90.0)
    wall = [both.point(-208.0, middle) - across, both.point(-3208.0, middle) + across]
    expect misfit(laid_out(both.tab, ".wall")[n], wall) < 0.2
  }
}
