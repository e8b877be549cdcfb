// Values for the rules' tests, in centimeters, degrees and revolutions a minute.
import ../rules/plan { Door, Spot, centimeter, degree }

pub fn spot_at(centimeters: Int, degrees: Int) -> Spot {
  Spot { distance: centimeters * centimeter, bearing: degrees * degree }
}

pub fn door_at(degrees: Int, rpm: Int = 0) -> Door {
  Door { angle: degrees * degree, turn: rpm * degree / 20 }
}
