// A drop on its way down: its pieces, the pegs that they ring and the splashes that they make.
import ./dropper { Droplet }
import ./flight { Leg, center_of, splash_y }
import ./kitchen { Fall }

pub view Falling(fall: Fall) {
  <g class="falling {fall.flight.liquid.name}">
    for i, leg in fall.flight.legs key i {
      if leg.position(fall.seconds) is some(point) {
        <Droplet units={leg.units} at={point}/>
      } else if leg.ends() <= fall.seconds {
        <Impact leg={leg}/>
      }
    }
  </g>
}

// What a piece leaves behind. Each part fades away by itself, once it has been drawn.
view Impact(leg: Leg) {
  <path class="trail" d={leg.path()} stroke-width={1 + leg.units}/>
  match leg.stop {
    :peg(peg) => <circle class="ring" cx={center_of(peg).x} cy={center_of(peg).y} r="30"/>
    :cup(_) => <g transform="translate({leg.to.x} {splash_y - 12.0})">
      for spray in [-2, -1, 0, 1, 2] {
        <circle
          class="spray"
          r={2.5 + 0.3 * F64(leg.units)}
          style.translate="{spray * 15}px {spray.abs() * 10 - 42 - leg.units * 2}px"
        />
      }
    </g>
  }
}
