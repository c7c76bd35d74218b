// All 24 pots, round the circle of fifths, with each minor key inside its relative major.
import math { tau }
import ./bench
import ./clay { LooseShard, Pot }
import ./harmony { Key, Role, all_keys }
import ./pottery { Point }
import ./route { Pivot }
import ./song
import ./spelling { numeral }
import ./studio

// The drawing is a square of this size, around the origin.
const size = 680.0

// Routes run between the major pots and the minor ones.
const lane_radius = 228.0

fn on_dial(hour: F64, radius: F64) -> Point {
  angle = hour * tau / 12.0
  Point { x: radius * angle.sin(), y: -radius * angle.cos() }
}

fn position(key: Key) -> Point {
  on_dial(F64(key.hour), if key.mode == :major { 286.0 } else { 174.0 })
}

fn percent(coordinate: F64) -> F64 { 50.0 + 100.0 * coordinate / size }

// Half an hour along, there are no pots in the way.
fn tag_place(from: Key, to: Key) -> Point {
  on_dial(F64(from.hour) + F64(from.hours_to(to).clamp(-1, 1)) / 2.0, lane_radius)
}

// Out of one pot, along the lane, and into the next.
fn leg_path(from: Key, to: Key) -> Text {
  enter = on_dial(F64(from.hour), lane_radius).text()
  leave = on_dial(F64(to.hour), lane_radius).text()
  radii = Point { x: lane_radius, y: lane_radius }.text()
  sweep = if from.hours_to(to) > 0 { 1 } else { 0 }
  "M{position(from).text()}L{enter}A{radii} 0 0 {sweep} {leave}L{position(to).text()}"
}

pub view Wheel() {
  live pivots = studio.shown.trip?.pivots() else []

  <section class="wheel" aria-label="All keys">
    <svg class="dial" viewBox="{-size / 2.0} {-size / 2.0} {size} {size}" aria-hidden="true">
      <circle class="wheel-head" r={lane_radius}/>
      for radius in [44, 72, 100] { <circle class="groove" r={radius}/> }
      if studio.shown.bench.held is some(held) {
        <Threads held={held} key={held}/>
      } else if @pivots.is_empty() {
        <text class="hint" y="-4">"Choose a pot"</text>
        <text class="hint" y="20">"to travel to"</text>
      }
      <g>
        for pivot in @pivots key pivot {
          <path class="leg" d={leg_path(pivot.from.key, pivot.to.key)} pathLength="1"/>
        }
      </g>
    </svg>
    for it in all_keys key it {
      <KeyPot
        of={it}
        is_on_route={@pivots.any(pivot => pivot.from.key == it or pivot.to.key == it)}
      />
    }
    for pivot in @pivots key pivot { <PivotTag pivot={pivot}/> }
  </section>
}

view PivotTag(pivot: Pivot) {
  live at = tag_place(pivot.from.key, pivot.to.key)

  <span class="pivot" style.left="{percent(@at.x)}%" style.top="{percent(@at.y)}%">
    {studio.spelling.chord_name(pivot.from)}
  </span>
}

// The chord that was just played, with a thread to each pot that it fits.
view Threads(held: Role) {
  live shard = studio.spelling.chord_in(held.chord(), studio.shown.bench.key_of(held))

  for role in bench.all_roles(held.chord()) key role {
    <path class="thread" d="M0 0L{position(role.key).text()}" pathLength="1"/>
  }
  <g transform="scale(1.7)"><LooseShard shard={@shard}/></g>
}

view KeyPot(of: Key, is_on_route: Bool) {
  live at = position(of)
  live is_home = of == studio.shown.bench.home

  <button
    class="plain key {of.mode.name}"
    class.home={@is_home}
    class.on-route={is_on_route}
    aria-label="Go to {studio.spelling.key_name(of)}"
    aria-current={@is_home}
    on.click={studio.head_for(of)}
    style.left="{percent(@at.x)}%"
    style.top="{percent(@at.y)}%"
    // A new shard flies in from the middle of the wheel.
    style.--from-x="{-@at.x}px"
    style.--from-y="{-@at.y}px"
  >
    <svg viewBox="-60 -62 120 124" aria-hidden="true">
      if @is_home { <circle r="105" fill="url(#lamplight)"/> }
      <Pot of={of} shards={song.assemble(of, studio.recent)}/>
    </svg>
    <span class="name">{studio.spelling.key_name(of)}</span>
    if studio.shown.bench.held is some(held) and of.role_of(held.chord()) is some(role) {
      <span class="numeral" class.long={role.has_seventh}>{numeral(role)}</span>
    }
  </button>
}
