// The dropper, the ruler that it slides along, and the guide that shows where its drop will go.
import ./falling { cup_count }
import ./flight { Flight, Point, funnel_bottom, middle_of, release_y }
import ./pegboard { Pegboard }
import ./pouring { Cups, Drop, cups_with, first_mark, last_mark, mark_spacing }
import ./splitting { Units, radius }
import ./wording { effect_of }

pub view Ruler() {
  <g class="ruler">
    <rect x="14" y="40" width={pegboard.width - 28} height="34" rx="6"/>
    for mark in first_mark..=last_mark {
      <path d="M {mark * mark_spacing} 74 v {if mark % 5 == 0 { -11 } else { -6 }}"/>
      if mark % 5 == 0 { <text x={mark * mark_spacing} y="58">"{mark}"</text> }
    }
  </g>
}

pub view Dropper(drop: Drop, is_loaded: Bool) {
  <g class="dropper {drop.liquid.name}" transform="translate({drop.x()} 0)">
    <path class="pipette" d="M -9 46 V 80 L -3 98 H 3 L 9 80 V 46 Z"/>
    <g class="bulb" class.squeezed={not is_loaded}>
      <path d="M -12 46 C -12 38 -22 36 -22 24 C -22 0 22 0 22 24 C 22 36 12 38 12 46 Z"/>
      <text y="31">"{drop.mark}"</text>
    </g>
    <rect class="collar" x="-14" y="43" width="28" height="8" rx="3"/>
    if is_loaded {
      size = F64(radius(drop.units))
      <g class="hanging">
        <path
          class="neck"
          d="M -2 97 Q -2 {release_y - size} {-size * 0.7} {release_y - size * 0.7} H {size * 0.7} Q 2 {release_y - size} 2 97 Z"
        />
        <Droplet units={drop.units} at={Point { x: 0.0, y: release_y }}/>
      </g>
    }
  </g>
}

// Arrows on each side of the drop, which invite someone to drag it.
pub view DragCue(drop: Drop) {
  <g class="cue" transform="translate({drop.x()} {release_y})">
    <path class="leftward" d="M -46 -12 l -12 12 l 12 12"/>
    <path class="rightward" d="M 46 -12 l 12 12 l -12 12"/>
  </g>
}

// This takes its color from a class on an element around it.
pub view Droplet(units: Units, at: Point) {
  live size = F64(radius(units))

  <g class="droplet" transform="translate({at.x.to_fixed(1)} {at.y.to_fixed(1)})">
    <circle r={@size}/>
    <circle class="glint" cx={-0.45 * @size} cy={-0.6 * @size} r={0.14 * @size}/>
    <text font-size={9.0 + 0.65 * @size} dy="0.35em">"{units}"</text>
  </g>
}

// The paths of a drop's pieces, each as wide as the units that take it. Where a piece would
// split, it is outlined against the peg.
pub view Streams(flight: Flight) {
  <g class="streams {flight.liquid.name}">
    for i, leg in flight.legs key i {
      <path d={leg.path()} stroke-width={1.0 + 1.3 * F64(leg.units)}/>
    }
    for i, leg in flight.legs key i {
      if leg.stop is :cup(_) or leg.units == 1 { continue }
      <circle cx={leg.to.x} cy={leg.to.y} r={radius(leg.units)}/>
      <text x={leg.to.x} y={leg.to.y} dy="0.35em" font-size={14 + leg.units}>"{leg.units}"</text>
    }
  </g>
}

// Over each cup that the drop would reach, what it would add, in the color that the cup would turn.
pub view Forecast(board: Pegboard, drop: Drop, cups: Cups) {
  live course = drop.course(board)
  live after = cups_with(cups, drop.liquid, @course)

  for place in 0..cup_count if @course.units_into(place) > 0 {
    <g
      class="forecast {@after[place].shade().name}"
      transform="translate({middle_of(place)} {funnel_bottom})"
    >
      <rect x="-29" y="-18" width="58" height="36" rx="18"/>
      <text dy="0.35em">{effect_of(drop.liquid, @course.units_into(place))}</text>
    </g>
  }
}
