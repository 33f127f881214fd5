// The parts of the picture that stand still: the pegboard, its funnels and the cups.
import ./chemistry { Cup }
import ./falling { Place, cup_count, cup_width }
import ./flight { center_of, funnel_bottom, funnel_top, middle_of, splash_y }
import ./pegboard { Pegboard }
import ./pouring { Cups }
import ./splitting { peg_radius }
import ./wording { signed }

pub const height = 738

const shelf_y = 724
const holes = pegboard.all_holes()
const glass_outline = "M -43 622 L -34 714 Q -33 724 -23 724 H 23 Q 33 724 34 714 L 43 622"

pub view Backboard() {
  <rect class="backboard" width={pegboard.width} height={funnel_bottom} rx="22"/>
  for i, hole in holes key i {
    <circle class="hole" cx={center_of(hole).x} cy={center_of(hole).y} r="3.5"/>
  }
  for edge in 1..cup_count {
    <path class="funnel" d="M {edge * cup_width} {funnel_top + 12.0} l 19 36 h -38 z"/>
  }
}

pub view Pegs(board: Pegboard) {
  for peg in board.pegs key (peg.row, peg.column) {
    <g class="peg" transform="translate({center_of(peg).x} {center_of(peg).y})">
      <circle class="shadow" cx="2" cy="4" r={peg_radius}/>
      <circle class="dowel" r={peg_radius}/>
      <circle class="grain" r="6"/>
    </g>
  }
}

pub view Shelf(cups: Cups) {
  <defs><clipPath id="glass"><path d={glass_outline}/></clipPath></defs>
  <rect class="shelf" y={shelf_y} width={pegboard.width} height={height - shelf_y} rx="5"/>
  for place in 0..cup_count { <Glass place={place} cup={cups[place]}/> }
}

view Glass(place: Place, cup: Cup) {
  live rise = F64(cup.lemon + cup.soda) * 0.5

  <g
    class="cup {cup.shade().name}"
    transform="translate({middle_of(place)} 0)"
    style.animation-delay="{place * 70}ms"
  >
    <path class="glass" d={glass_outline}/>
    <g clip-path="url(#glass)">
      <g class="juice" style.translate="0 {-@rise}px">
        <rect x="-44" y={splash_y - 12.0} width="88" height="120"/>
        <rect class="surface" x="-44" y={splash_y - 12.0} width="88" height="6"/>
      </g>
    </g>
    <path class="outline" d={glass_outline}/>
    <path class="shine" d="M -32 634 L -26 702"/>
    <text class="balance" y="700">{signed(cup.balance())}</text>
  </g>
}
