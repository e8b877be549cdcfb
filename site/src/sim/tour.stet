// The guide's plans. Once she has everyone on one side, she remembers something on the other.
import ../rules/plan { Side }
import ./cast
import ./person { Person }
import ./space { Vector, tick_seconds }
import ./steering { Goal }

const meeting_distance = 430.0
const furthest_aside = 220.0
const seconds_to_count_heads = 3.0
const seconds_to_find_companions = 8.0

// The room that tourists leave round their guide.
const respectful_spacing = 88.0

pub type Tour {
  pub readonly meeting_point: Vector,
  pub readonly is_ready_to_leave: Bool = false,
  seconds_together: F64 = 0.0,
}

pub fn Tour.new(side: Side) -> Tour {
  Tour { meeting_point: space.out_from_axle(side, meeting_distance) }
}

// She won't gather the group in the doorway, or jam it into a corner.
pub fn Tour.meeting_near(point: Vector) -> Tour {
  x = point.x.abs().clamp(360.0, 480.0).copysign(point.x)
  Tour { meeting_point: Vector { x, y: point.y.clamp(-furthest_aside, furthest_aside) } }
}

// This goes round five points on her side, from north to south.
pub fn Tour.next_meeting_point(self) -> Vector {
  y = @meeting_point.y + furthest_aside / 2.0
  Vector { ..Tour(@side()).meeting_point, y: if y > furthest_aside { -furthest_aside } else { y } }
}

pub fn Tour.side(self) -> Side {
  if @meeting_point.x > 0.0 { :inside } else { :outside }
}

pub fn Tour.tick(edit self, people: [Person], are_hands_joined: Bool, is_guide_held: Bool) {
  is_gathered = not is_guide_held
    and people[cast.guide].position().distance_to(@meeting_point) < 50.0
    and people.all(person => person.place == :floor(@side()))

  @seconds_together = if is_gathered { @seconds_together + tick_seconds } else { 0.0 }
  pause = if are_hands_joined { seconds_to_count_heads } else { seconds_to_find_companions }
  @is_ready_to_leave = @seconds_together > pause
}

// Tourists make for the side where their guide is, or where she's going if she's in the door.
pub fn Tour.goal_for(self, who: Int, people: [Person]) -> Goal {
  if who == cast.guide { return Goal { side: @side(), target: @meeting_point } }
  guide = people[cast.guide]
  side = if guide.place is :floor(hers) { hers } else { @side() }
  Goal { side, target: guide.position(), spacing: respectful_spacing }
}
