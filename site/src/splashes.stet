// The liquid that moves: falling pieces, the marks and splashes that they make, and the fizz of a
// win.
import ./dropper { Droplet }
import ./flight { Leg, center_of, middle_of, splash_y }
import ./pouring { Cups }
import ./workbench { Fall }

pub view Falling(fall: Fall) {
  <g class="falling {fall.flight.liquid.name}">
    for i, leg in fall.flight.legs key i {
      if leg.position(fall.seconds) is some(point) {
        <Droplet units={leg.units} at={point}/>
      } else if leg.ends() <= fall.seconds {
        <Impact leg={leg}/>
      }
    }
  </g>
}

// What a piece leaves behind. Each part fades away by itself, once it has been drawn.
view Impact(leg: Leg) {
  <path class="trail" d={leg.path()} stroke-width={1 + leg.units}/>
  match leg.stop {
    :peg(peg) => <circle class="ring" cx={center_of(peg).x} cy={center_of(peg).y} r="30"/>
    :cup(_) => <g transform="translate({leg.to.x} {splash_y - 12.0})">
      for spray in [-2, -1, 0, 1, 2] {
        <circle
          class="spray"
          r={2.5 + 0.3 * F64(leg.units)}
          style.translate="{spray * 15}px {spray.abs() * 10 - 42 - leg.units * 2}px"
        />
      }
    </g>
  }
}

const bubbles_per_cup = 9

// Bubbles that rise from each cup in its color. Their sizes, speeds and drifts are scattered by
// multiples of each one's number.
pub view Fizz(cups: Cups) {
  for place, cup in cups key place {
    <g class="fizz {cup.shade().name}">
      for number in place * bubbles_per_cup..(place + 1) * bubbles_per_cup {
        <circle
          cx={middle_of(place) + F64(number * 17 % 40 - 20)}
          cy={splash_y + 16.0}
          r={6 + number * 7 % 11}
          style.translate="{number * 23 % 50 - 25}px {-380 - number * 71 % 220}px"
          style.animation-duration="{3000 + number * 379 % 1800}ms"
          style.animation-delay="{number * 613 % 2600}ms"
        />
      }
    </g>
  }
}
