// The close-up: two pots, and the shard that hovers between them.
import ./bench { Bench }
import ./clay { Pot, ShardIcon }
import ./harmony { Key }
import ./playback
import ./pot_names { PotNames }
import ./pottery
import ./role_text { RoleText, other_name }
import ./spelling { WrittenChord, numeral, role_name }
import ./studio

// How far each pot stands from the middle of the drawing.
const pot_offset = 140.0

pub view Workbench() {
  live now = studio.shown.bench
  live left = @now.pots().0
  live right = @now.pots().1

  // Until a shard is played, the bench offers one.
  live heard = @now.held else studio.shown.cue()?.role else @now.home.role(0)
  live shard = studio.shown_names.chord_in(@heard.chord(), @now.key_of(@heard))

  <section class="bench" aria-label="Workbench">
    <div class="scene">
      <svg viewBox="-210 -63 420 126" aria-hidden="true">
        <StandingPot of={@left} x={-pot_offset} shard={@shard} key={@left}/>
        <StandingPot of={@right} x={pot_offset} shard={@shard} key={@right}/>
      </svg>
      <button
        class="plain hovering"
        disabled={playback.piece is not none}
        class.twice={@left.has(@shard.chord) and @right.has(@shard.chord)}
        aria-label="Play the hovering {@shard.name()}"
        on.click={studio.play(@shard.chord)}
      >
        <span key={@shard.chord}><ShardIcon shard={@shard}/></span>
      </button>
    </div>
    <Label of={@left} shard={@shard}/>
    <p class="verdict" role="status">{verdict(@now, @shard, studio.shown_names)}</p>
    <Label of={@right} shard={@shard}/>
    <div class="others" tabindex="-1">
      if @now.held is not none { <OtherFits now={@now} shard={@shard}/> }
    </div>
  </section>
}

view StandingPot(of: Key, x: F64, shard: WrittenChord) {
  live shape = pottery.shape_of(shard.chord)

  <g class="standing" transform="translate({x} 0)" style.--from-x="{-x}px">
    if of == studio.shown.bench.home { <circle r="82" fill="url(#lamplight)"/> }
    <Pot of={of} shards={pottery.assemble(of, studio.recent)} has_names={true}/>
    if of.role_of(shard.chord) is some(role) {
      <path class="way" d="M{-x * 0.72} -2Q{-x * 0.56} -12 {-x * 0.4} -2"/>
      <path class="socket" d={@shape.outline} transform={pottery.setting(role)} key={shard.chord}/>
    }
  </g>
}

// A key's name, the shard's role in it, and its scale with the shard's notes picked out.
view Label(of: Key, shard: WrittenChord) {
  live written = studio.shown_names.written(of)
  live is_visitor = not studio.shown.bench.home.has(shard.chord)

  <div class="label" class.home={of == studio.shown.bench.home}>
    <h2>{@written.name()}</h2>
    <p class="role" class.long={shard.chord.seventh is not none}>
      if of.role_of(shard.chord) is some(role) {
        <b>{numeral(role)}</b>
        " {role_name(role)}"
        if @is_visitor { {other_name(role, shard, studio.shown_names)} }
      } else {
        "doesn’t fit"
      }
    </p>
    <ol class="scale" aria-label="Notes of {@written.name()}">
      for degree in 0..7 {
        <li class.sounding={shard.chord.pitches().has(of.pitch(degree))}>
          {@written.note(degree).name()}
        </li>
      }
      if @written.raised_note() is some(raised) {
        <li
          class="raised"
          class.sounding={shard.raised_note_of(of) is not none}
          data-tip="Raised for V and V7 alone"
        >
          {raised.name()}
        </li>
      }
    </ol>
  </div>
}

view OtherFits(now: Bench, shard: WrittenChord) {
  live others =
    bench.all_roles(shard.chord).filter(role => role.key != now.home and role.key != now.neighbor)

  if not @others.is_empty() { <span>"It’s also"</span> }
  for role in @others key role.key {
    <button
      class="chip"
      disabled={playback.piece is not none}
      on.click={studio.compare_with(role.key)}
    >
      <RoleText role={role} shard={shard}/>
    </button>
  }
}

fn verdict(now: Bench, shard: WrittenChord, names: PotNames) -> Text {
  name = shard.name()
  home = names.key_name(now.home)
  held = now.held else return "Play {name}, and watch it fit both pots."

  other = if held.key == now.home { now.neighbor } else { now.home }
  if other.role_of(shard.chord) is some(role) {
    name_there = names.chord_name(role)
    subject = if name_there == name { name } else { "{name}, also written {name_there}," }
    if now.has_crossed {
      return "{subject} fits both pots. You’ve crossed into {home}."
    }

    return "{subject} fits both pots, so it opens a way to {names.key_name(other)}."
  }

  reason = why_not(other, shard, names)
  if held.key == now.home { return "{reason}, so {name} settles you in {home}." }
  "{reason}, so {name} is only a visitor."
}

// Why a shard doesn't fit a key.
fn why_not(key: Key, shard: WrittenChord, names: PotNames) -> Text {
  missing = shard.notes_outside(key).map(note => note.name())
  if not missing.is_empty() { return "{names.key_name(key)} has no {missing.join(" or ")}" }

  (some(own), some(raised)) = (shard.raised_note_of(key), names.written(key).raised_note()) else {
    panic("nothing else keeps a chord out")
  }

  note = if own == raised { own.name() } else { "{own.name()} ({raised.name()})" }
  dominant = names.chord_name(key.dominant())
  "{names.key_name(key)} has {note} only in {dominant} and {dominant}7"
}
