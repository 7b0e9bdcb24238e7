// The drawing of a walk. The dogs are at the top and the walker is at the bottom, so the screen's
// left is the walker's, and the newest crossing is just behind the dogs.
import ../../share/braid { Braid, Knot }
import ../../share/dogs { Dog, Pair }
import ./dog_faces { Face }
import ./wording { signed }

const width = 480
const dogs_height = 104
const row_height = 42
const walker_height = 200

// The middle of a dog's lane.
fn lane_x(lane: Int) -> Int { 80 + 64 * lane }

// One crossing's slice of the braid. `lineup` is how the dogs stood before it.
data Row { lineup: [Dog; 6], knot: Knot }

fn rows_of(braid: Braid) -> List<Row> {
  var so_far = Braid(), rows = List<Row>()
  for knot in braid.knots {
    rows.push(Row { lineup: so_far.lineup, knot })
    so_far.cross(knot.crossing)
  }

  rows
}

fn is_faded(dog: Dog, focus: Pair?) -> Bool { focus is some(pair) and not pair.has(dog) }

// If there's a `focus`, the other four leashes fade, so that this pair's are easy to follow.
pub view Park(braid: Braid, focus: Pair? = none) {
  live braid_height = braid.knots.size * row_height
  live height = dogs_height + @braid_height + walker_height
  live names = braid.lineup.map(dog => dog.title).join(", ")

  <svg
    class="park"
    viewBox="0 0 {width} {@height}"
    role="img"
    aria-label="From left to right: {@names}"
  >
    <rect class="path" x="40" width={width - 80} height={@height}/>

    // The braid is measured up from the walker's end, so it slides back as a row is added.
    <svg y={dogs_height} width={width} height={@height - dogs_height}>
      <g class="slides" style.translate="0 {@braid_height}px">
        for i, row in rows_of(braid) key i { <BraidRow row={row} number={i + 1} focus={focus}/> }
        for lane, dog in Dog.all key lane {
          <Leash dog={dog} focus={focus} d="M{lane_x(lane)} 0C{lane_x(lane)} 40 240 50 240 90"/>
        }
        <g transform="translate(240 92)"><Walker crossings={braid.knots.size}/></g>
      </g>
    </svg>
    for dog in Dog.all {
      <Trotter dog={dog} lane={braid.lineup.find(dog) else never} focus={focus}/>
    }
  </svg>
}

view Trotter(dog: Dog, lane: Int, focus: Pair?) {
  <g class="slides trotter dog-{dog.name}" style.translate="{lane_x(lane)}px 0">
    <Leash dog={dog} focus={focus} d="M0 76V{dogs_height + 1}"/>
    <g class.faded={is_faded(dog, focus)}>
      <text y="18">{dog.title}</text>
      <g class="bobs" style.animation-delay="{Int(dog) * -170}ms">
        <g transform="translate(-30 24) scale(.94)"><Face dog={dog}/></g>
      </g>
    </g>
  </g>
}

view BraidRow(row: Row, number: Int, focus: Pair?) {
  live gap = row.knot.crossing.gap
  live is_left_on_top = row.knot.crossing.way == :over

  <g class="braid-row" transform="translate(0 {-number * row_height})">
    for lane, dog in row.lineup key lane {
      if lane != @gap and lane != @gap + 1 {
        <Leash dog={dog} focus={focus} d={strand(lane, lane)}/>
      }
    }

    // A band of the path's color goes between the two leashes, to show which is on top.
    (top, bottom) = if @is_left_on_top { (@gap, @gap + 1) } else { (@gap + 1, @gap) }
    <Leash dog={row.lineup[bottom]} focus={focus} d={strand(bottom, top)}/>
    <path class="band" d={strand(top, bottom)} pathLength="4"/>
    <Leash dog={row.lineup[top]} focus={focus} d={strand(top, bottom)}/>

    <g class.faded={focus is some(pair) and pair != row.knot.pair()}>
      <text class="row-number" x="20" y="26">"{number}"</text>
      <text x={width - 20} y="26">{signed(row.knot.crossing.way.twist)}</text>
    </g>
  </g>
}

// A leash's way up through one row.
fn strand(from_lane: Int, to_lane: Int) -> Text {
  (from_x, to_x) = (lane_x(from_lane), lane_x(to_lane))
  "M{from_x} {row_height}C{from_x} 26 {to_x} 16 {to_x} 0"
}

view Leash(dog: Dog, focus: Pair?, d: Str) {
  <path class="leash dog-{dog.name}" class.faded={is_faded(dog, focus)} d={d}/>
}

// The walker's raised hand is at the origin. Their smile fades as the tangle grows.
view Walker(crossings: Int) {
  <g class="walker">
    <path fill="#4d7fa8" d="M-9 6Q-12 70 20 92L18 110H94Q96 76 56 74Q14 74 9 6z"/>
    <circle r="12" fill="#dfa982"/>
    <circle cx="56" cy="54" r="22" fill="#dfa982"/>
    <path fill="#f0d28c" d="M38 36Q40 16 56 16T74 36Q92 40 86 44H26Q20 40 38 36z"/>
    <path fill="#b5483c" d="M39 31H73L74 37H38z"/>
    <circle cx="48" cy="53" r="1.8" fill="#231a15"/>
    <circle cx="63" cy="53" r="1.8" fill="#231a15"/>
    <path fill="none" stroke-width="1.8" d="M48 64q8 {9 - crossings} 16 0"/>
  </g>
}
