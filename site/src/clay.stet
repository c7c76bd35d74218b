// The drawings of shards and pots, which the wheel, the bench and the tray share.
import ./harmony { Chord, Key, Role }
import ./pottery
import ./spelling { WrittenChord }
import ./studio

// The page draws this once, and every other drawing refers to it. The paint is laid out over a
// whole pot, so its bands run on from one shard to the next.
pub view Paints() {
  <svg class="paints" aria-hidden="true">
    <defs>
      <radialGradient id="roundness" gradientUnits="userSpaceOnUse" cx="42" cy="40" r="84">
        <stop offset="0" stop-color="#fff" stop-opacity="0.3"/>
        <stop offset="0.4" stop-color="#fff" stop-opacity="0"/>
        <stop offset="0.5" stop-color="#200c04" stop-opacity="0"/>
        <stop offset="1" stop-color="#200c04" stop-opacity="0.26"/>
      </radialGradient>
      <radialGradient id="lamplight">
        <stop offset="0" stop-color="#ffd78a" stop-opacity="0.5"/>
        <stop offset="1" stop-color="#ffd78a" stop-opacity="0"/>
      </radialGradient>
      <pattern id="paint" patternUnits="userSpaceOnUse" x="-60" y="-60" width="120" height="120">
        <path class="band" d="M0 6H120M0 114H120"/>
        <path class="slip" d="M0 31Q60 40 120 31M0 33.5Q60 42.5 120 33.5M0 87Q60 97 120 87"/>
        <path class="slip" d="M0 64{"l3-3.5l3 3.5".repeat(20)}"/>
        <path class="slip dots" d="M0 90Q60 100 120 90"/>
        <rect width="120" height="120" fill="url(#roundness)"/>
      </pattern>
    </defs>
  </svg>
}

// A shard, in its place in a pot.
pub view Shard(chord: Chord) {
  live outline = pottery.shape_of(chord).outline
  live glaze = pottery.glaze(chord)

  <path d={@outline} fill="oklch({@glaze.lightness} {@glaze.chroma} {@glaze.hue})"/>
  <path class="painted" d={@outline} fill="url(#paint)"/>
  if chord.seventh is not none {
    at = pottery.mark_of(chord)
    <circle class="mark" cx={at.x} cy={at.y} r="3"/>
  }
}

view ShardName(shard: WrittenChord) {
  live center = pottery.shape_of(shard.chord).center
  live glaze = pottery.glaze(shard.chord)

  <text
    class="shard-name"
    class.long={shard.chord.seventh is not none}
    x={@center.x}
    y={@center.y}
    stroke="oklch({@glaze.lightness + 0.1} {@glaze.chroma} {@glaze.hue})"
  >
    {shard.name()}
  </text>
}

// A shard by itself, around the origin, with its broken edge showing.
pub view LooseShard(shard: WrittenChord) {
  live shape = pottery.shape_of(shard.chord)

  <g class="loose" transform="translate({-@shape.center.x} {-@shape.center.y})">
    <path class="broken-edge" d={@shape.outline} transform="translate(0.8 2.4)"/>
    <Shard chord={shard.chord}/>
    <ShardName shard={shard}/>
  </g>
}

pub view ShardIcon(shard: WrittenChord) {
  <svg class="shard-icon" viewBox="-32 -25 64 52"><LooseShard shard={shard}/></svg>
}

// A key's pot, with the recent chords that belong to it. A major key's has two handles, and
// a minor key's has one, with a piece for its V.
pub view Pot(of: Key, shards: [Role], has_names: Bool = false) {
  <g
    class="pot"
    class.whole={shards.size == of.roles().size}
    style.--hue="{pottery.hue_at(of.hour)}"
  >
    <ellipse class="shadow" cy="56" rx="36" ry="4"/>
    if of.mode == :major {
      <path class="handles" d="M-22-45C-46-58-60-42-46-21M22-45C46-58 60-42 46-21"/>
    } else {
      <path class="handles" d="M22-45C46-58 60-42 46-21"/>
      <path
        class="bare"
        d={pottery.shape_of(of.dominant().chord()).outline}
        transform={pottery.setting(of.dominant())}
      />
    }
    <path class="bare" d={pottery.silhouette}/>
    <path class="cracks" d={pottery.cracks}/>
    for role in shards key role.chord() {
      <g class="placed" data-chord={studio.shown_names.chord_name(role)}>
        <g transform={pottery.setting(role)}>
          <Shard chord={role.chord()}/>
          if has_names { <ShardName shard={studio.shown_names.chord_as(role)}/> }
        </g>
      </g>
    }
    <ellipse class="mouth" cy="-56" rx="29" ry="3.2"/>
  </g>
}
