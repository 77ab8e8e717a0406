// The visitor, who stays upright and reaches for the wall. Her shoulder is at the origin.
import ../board/geometry { Point }
import ./track { Track }

const arm_length = 22.0

pub view Visitor(track: Track, distance: F64) {
  live hand = track.point_at(distance)
  live heading = track.heading_at(distance)

  // She's drawn a little high, so that her feet clear a wall that's south of her.
  live to_hand = Point { x: arm_length * @heading.sin(), y: 5.0 - arm_length * @heading.cos() }
  live shoulder = Point { x: @hand.x - @to_hand.x, y: @hand.y - @to_hand.y }

  // Going north or south, she faces the wall.
  live facing = if @heading.cos() + 0.2 * @heading.sin() > 0.0 { 1 } else { -1 }
  live stride = 6.0 * (distance / 14.0).sin()

  <g class="visitor" transform="translate({@shoulder.text()})">
    <path class="limb left-arm" d="M 0 0 L {@to_hand.text()}"/>
    <g transform="scale({@facing} 1)">
      <path class="limb" d="M -2 18 L {@stride - 1.0} 29 h 3 M 2 18 L {-@stride - 1.0} 29 h 3"/>
      <path class="dress" d="M -5 -3 H 5 Q 8 2 5 7 L 11 23 Q 0 26 -12 23 L -5 7 Q -7 2 -5 -3 Z"/>
      <path class="trim" d="M -4 7 H 4 M -10 20 Q 0 23 9 20"/>
      <circle class="face" cx="1" cy="-10" r="7"/>
      <path class="hair" d="M 8 -13 C 4 -22 -13 -18 -6 -5 Q 0 -7 1 -13 Z"/>
      <circle class="hair" cx="-9" cy="-15" r="4.5"/>
      <circle class="hair" cx="4.5" cy="-10" r="1"/>
      <path class="trim" d="M 1 -17 L -6 -9"/>
    </g>
  </g>
}
