// All 24 pots, round the circle of fifths, with each minor key inside its relative major.
import math { tau }
import ./bench
import ./clay { LooseShard, Pot }
import ./harmony { Key, Role, all_keys }
import ./pottery { Point }
import ./route { Pivot }
import ./spelling { numeral }
import ./studio

// The drawing is a square of this size, around the origin.
const size = 680.0

// Routes run between the major pots and the minor ones.
const lane_radius = 228.0

fn on_dial(hour: F64, radius: F64) -> Point {
  angle = hour * tau / 12.0
  Point { x: radius * angle.sin(), y: -radius * angle.cos() }
}

fn position(key: Key) -> Point {
  on_dial(F64(key.hour), if key.mode == :major { 286.0 } else { 174.0 })
}

fn percent(coordinate: F64) -> F64 { 50.0 + 100.0 * coordinate / size }

// Where a tag goes for each half hour of the right side, which the left side mirrors. The pots'
// names hang across the lane, and each point is in a gap between them. There are fewer gaps than
// half hours, so some neighbors share a point.
//
// No formula gives them. To find one again, use a window 305 wide, where text takes up the most
// room. Start at `on_dial(hour, lane_radius)`, and move along the lane until the widest tag, such
// as G♯m, clears every name on both sides. A point between two hours has to stay within 8 of the
// lane. One on the hour needn't, since only a leg between relatives uses it, and that bends through
// it. The last two tests in wheel.tests check both things, and list any names that a tag covers.
const clearings: List<Point> = [
  Point { x: 57.0, y: -214.0 },   // 12:00
  Point { x: 57.0, y: -214.0 },   // 12:30
  Point { x: 148.0, y: -176.0 },  // 1:00
  Point { x: 161.0, y: -161.0 },  // 1:30
  Point { x: 176.0, y: -141.0 },  // 2:00
  Point { x: 227.0, y: -26.0 },   // 2:30
  Point { x: 227.0, y: -26.0 },   // 3:00
  Point { x: 216.0, y: 72.0 },    // 3:30
  Point { x: 212.0, y: 78.0 },    // 4:00
  Point { x: 171.0, y: 150.0 },   // 4:30
  Point { x: 88.0, y: 211.0 },    // 5:00
  Point { x: 88.0, y: 211.0 },    // 5:30
  Point { x: 56.0, y: 236.0 },    // 6:00
]

fn clearing(half_hour: Int) -> Point {
  on_right = half_hour.floor_mod(24)
  if on_right <= 12 { return clearings[on_right] }
  opposite = clearings[24 - on_right]
  Point { ..opposite, x: -opposite.x }
}

// A key change of the route, and where its chord's name goes.
data Leg { key pivot: Pivot, tag: Point }

fn hours_of(pivot: Pivot) -> Int { pivot.from.key.hours_to(pivot.to.key) }

// A tag goes halfway along its leg. If that's on the hour, it moves half an hour toward its own end
// of the route, so that it can't be taken for the other leg's.
fn legs_of(pivots: [Pivot]) -> List<Leg> {
  onward = pivots.sum(hours_of).clamp(-1, 1)
  List.filled_by(pivots.size, i => {
    pivot = pivots[i]
    halfway = 2 * pivot.from.key.hour + hours_of(pivot)
    shift = if halfway % 2 != 0 { 0 } else if i == 0 { -onward } else { onward }
    Leg { pivot, tag: clearing(halfway + shift) }
  })
}

// Out of one pot, along the lane, and into the next. Between relatives a name is often in the way,
// so the leg bends to pass through its tag.
fn Leg.path(self) -> Text {
  (from, to) = (@pivot.from.key, @pivot.to.key)
  if from.hour == to.hour {
    return "M{position(from).text()}L{@tag.text()}L{position(to).text()}"
  }

  enter = on_dial(F64(from.hour), lane_radius).text()
  leave = on_dial(F64(to.hour), lane_radius).text()
  radii = Point { x: lane_radius, y: lane_radius }.text()
  sweep = if from.hours_to(to) > 0 { 1 } else { 0 }
  "M{position(from).text()}L{enter}A{radii} 0 0 {sweep} {leave}L{position(to).text()}"
}

pub view Wheel() {
  live pivots = studio.shown.trip?.pivots() else []
  live legs = legs_of(@pivots)

  <section class="wheel" aria-label="All keys">
    <svg class="dial" viewBox="{-size / 2.0} {-size / 2.0} {size} {size}" aria-hidden="true">
      <circle class="wheel-head" r={lane_radius}/>
      for radius in [44, 72, 100] { <circle class="groove" r={radius}/> }
      if studio.shown.bench.held is some(held) {
        <Threads held={held} key={held}/>
      } else if @pivots.is_empty() {
        <text class="hint" y="-4">"Choose a pot"</text>
        <text class="hint" y="20">"to travel to"</text>
      }
      <g>
        for leg in @legs { <path class="leg" d={leg.path()} pathLength="1"/> }
      </g>
    </svg>
    for it in all_keys key it {
      <KeyPot
        of={it}
        is_on_route={@pivots.any(pivot => pivot.from.key == it or pivot.to.key == it)}
      />
    }
    for leg in @legs { <PivotTag leg={leg}/> }
  </section>
}

view PivotTag(leg: Leg) {
  <span class="pivot" style.left="{percent(leg.tag.x)}%" style.top="{percent(leg.tag.y)}%">
    {studio.shown_names.chord_name(leg.pivot.from)}
  </span>
}

// The chord that was just played, with a thread to each pot that it fits.
view Threads(held: Role) {
  live shard = studio.shown_names.chord_in(held.chord(), studio.shown.bench.key_of(held))

  for role in bench.all_roles(held.chord()) key role {
    <path class="thread" d="M0 0L{position(role.key).text()}" pathLength="1"/>
  }
  <g transform="scale(1.7)"><LooseShard shard={@shard}/></g>
}

view KeyPot(of: Key, is_on_route: Bool) {
  live at = position(of)
  live is_home = of == studio.shown.bench.home

  <button
    class="plain key {of.mode.name}"
    class.home={@is_home}
    class.on-route={is_on_route}
    aria-label="Go to {studio.shown_names.key_name(of)}"
    aria-current={@is_home}
    on.click={studio.head_for(of)}
    style.left="{percent(@at.x)}%"
    style.top="{percent(@at.y)}%"
    // A new shard flies in from the middle of the wheel.
    style.--from-x="{-@at.x}px"
    style.--from-y="{-@at.y}px"
  >
    <svg viewBox="-60 -62 120 124" aria-hidden="true">
      if @is_home { <circle r="105" fill="url(#lamplight)"/> }
      <Pot of={of} shards={pottery.assemble(of, studio.recent)}/>
    </svg>
    <span class="name">{studio.shown_names.key_name(of)}</span>
    if studio.shown.bench.held is some(held) and of.role_of(held.chord()) is some(role) {
      <span class="numeral" class.long={role.has_seventh}>{numeral(role)}</span>
    }
  </button>
}
