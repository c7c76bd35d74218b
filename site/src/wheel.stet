// All 24 pots, round the circle of fifths, with each minor key inside its relative major.
import math { tau }
import ./bench
import ./clay { LooseShard, Pot }
import ./harmony { Key, Role, all_keys }
import ./pottery { Point }
import ./song
import ./spelling { numeral }
import ./studio

// The drawing is a square of this size, around the origin.
const size = 680.0

fn on_dial(hour: F64, radius: F64) -> Point {
  angle = hour * tau / 12.0
  Point { x: radius * angle.sin(), y: -radius * angle.cos() }
}

fn position(key: Key) -> Point {
  on_dial(F64(key.hour), if key.mode == :major { 286.0 } else { 174.0 })
}

pub view Wheel() {
  <section class="wheel" aria-label="All keys">
    <svg class="dial" viewBox="{-size / 2.0} {-size / 2.0} {size} {size}" aria-hidden="true">
      <circle class="wheel-head" r="228"/>
      for radius in [44, 72, 100] { <circle class="groove" r={radius}/> }
      if studio.current.bench.held is some(held) { <Threads held={held} key={held}/> }
    </svg>
    for it in all_keys key it { <KeyPot of={it}/> }
  </section>
}

// The chord that was just played, with a thread to each pot that it fits.
view Threads(held: Role) {
  for role in bench.all_roles(held.chord()) key role {
    <path class="thread" d="M0 0L{position(role.key).text()}" pathLength="1"/>
  }
  <g transform="scale(1.7)"><LooseShard role={held}/></g>
}

view KeyPot(of: Key) {
  live at = position(of)
  live is_home = of == studio.current.bench.home

  <button
    class="plain key {of.mode.name}"
    class.home={@is_home}
    aria-label={studio.spelling.key_name(of)}
    style.left="{50.0 + 100.0 * @at.x / size}%"
    style.top="{50.0 + 100.0 * @at.y / size}%"
    // A new shard flies in from the middle of the wheel.
    style.--from-x="{-@at.x}px"
    style.--from-y="{-@at.y}px"
  >
    <svg viewBox="-60 -62 120 124" aria-hidden="true">
      if @is_home { <circle r="105" fill="url(#lamplight)"/> }
      <Pot of={of} shards={song.assemble(of, studio.recent)}/>
    </svg>
    <span class="name">{studio.spelling.key_name(of)}</span>
    if studio.current.bench.held is some(held) and of.role_of(held.chord()) is some(role) {
      <span class="numeral">{numeral(role)}</span>
    }
  </button>
}
