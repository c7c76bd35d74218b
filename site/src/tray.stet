// The tray of shards to play.
import widgets/tabs
import ./clay { ShardIcon }
import ./harmony { Chord, Key, Quality, Role }
import ./keyboard { crossing_keys, own_keys }
import ./pottery
import ./role_text { other_name }
import ./spelling { numeral }
import ./studio

type Drawer = nearby | everything

table title(drawer: Drawer, plays_sevenths: Bool) -> Str {
  :nearby     | _     => "Nearby"
  :everything | false => "All 36"
  :everything | true  => "All 48"
}

// The tray is for playing on, so it doesn't follow a performance.
live names = studio.current_names
live own_roles = studio.current.bench.home.roles(studio.plays_sevenths)

pub view Tray() {
  var drawer = Drawer.nearby

  <section class="tray" class.sevenths={studio.plays_sevenths} aria-label="Tray of shards">
    <div class="controls">
      <SpareCue/>
      <label>
        <input
          type="checkbox"
          role="switch"
          checked={studio.plays_sevenths}
          on.change={studio.switch_sevenths(checked)}
        />
        "Sevenths"
      </label>
      <tabs.Tabs
        id="drawers"
        class="drawers"
        aria-label="Which shards"
        items={Drawer.all}
        selected={@drawer}
        on.select={@drawer = value}
      >
        view label(drawer) { {title(drawer, studio.plays_sevenths)} }
      </tabs.Tabs>
    </div>
    <tabs.Panel id="drawers">
      match @drawer {
        :nearby => <NearbyShards/>
        :everything => <AllShards/>
      }
    </tabs.Panel>
  </section>
}

// A pivot's seventh may not fit both keys. Then no shard in the drawers is lit, so this one is.
view SpareCue() {
  step = studio.current.cue() else return

  if @own_roles.any(role => step.accepts(role.chord())) { return }

  shard = @names.chord_as(step.role)

  <button
    class="plain spare cue"
    aria-label="Play {shard.name()}"
    on.click={studio.play(shard.chord)}
  >
    "Next"
    <ShardIcon shard={shard}/>
  </button>
}

// The drawer of all the chords has a row for each kind, given here as its chord on C.
const triad_kinds: List<Chord> = Quality.all.map(quality => Chord { root: 0, quality })

const seventh_kinds: List<Chord> = [Chord { root: 0, quality: :major, seventh: :major }]
  + triad_kinds.map(triad => Chord { ..triad, seventh: :minor })

// In fifths, with the home key's own chords in the middle.
fn row_of(kind: Chord, home: Key) -> List<Chord> {
  List
    .filled_by(12, root => Chord { ..kind, root })
    .sorted_by(chord => home.hours_to(Key { ..home, hour: pottery.hour_of(chord) }))
}

view AllShards() {
  live bench = studio.current.bench
  live kinds = if studio.plays_sevenths { seventh_kinds } else { triad_kinds }

  <h2>"Those of {@names.key_name(@bench.home)} are lit"</h2>
  <div class="everything">
    for chord in @kinds.flat_map(kind => row_of(kind, @bench.home)) key chord {
      // A chord is spelled for home, unless it would take the song through an open way.
      shard = @names.chord_in(chord, @bench.after(chord).home)
      role = @bench.hear(chord)
      fit = "{numeral(role)} in {@names.key_name(role.key)}"
      <button
        class="plain shard"
        class.foreign={role.key != @bench.home}
        class.cue={studio.current.is_cue(chord)}
        aria-label="Play {shard.name()}"
        data-tip="{shard.note_names()}: {fit}{other_name(role, shard, @names)}"
        on.click={studio.play(chord)}
      >
        <ShardIcon shard={shard}/>
      </button>
    }
  </div>
}

view NearbyShards() {
  live bench = studio.current.bench
  live neighbor = @names.key_name(@bench.neighbor)
  live ways_through = @bench.ways_through(studio.plays_sevenths)

  <div class="nearby">
    <div class="own">
      <h2>"Shards of {@names.key_name(@bench.home)}"</h2>
      <div class="shards">
        for i, role in @own_roles key i {
          <ShardButton role={role} shortcut={own_keys[i]}/>
        }
      </div>
    </div>
    <div class="through" tabindex="-1">
      if not @ways_through.is_empty() {
        <h2>"Play one to cross into {@neighbor}"</h2>
        <div class="shards">
          for i, role in @ways_through key role {
            <ShardButton role={role} shortcut={crossing_keys[i]}/>
          }
        </div>
      } else if @bench.is_open() {
        <p>"{@neighbor} has no other shards. Choose its pot to move there."</p>
      } else {
        <p>"When a shard fits two pots, the other pot’s shards turn up here."</p>
      }
    </div>
  </div>
}

view ShardButton(role: Role, shortcut: Str) {
  live shard = @names.chord_as(role)

  <button
    class="plain shard"
    class.cue={studio.current.is_cue(role.chord())}
    aria-label="Play {@shard.name()}"
    aria-keyshortcuts={shortcut}
    on.click={studio.play(role.chord())}
  >
    <span class="shortcut">{shortcut}</span>
    <ShardIcon shard={@shard}/>
    <span class="numeral">{numeral(role)}</span>
    <span class="notes">{@shard.note_names()}</span>
  </button>
}
