// The tray of shards to play.
import widgets/tabs
import ./clay { ShardIcon }
import ./harmony { Chord, Key, Quality, Role }
import ./keyboard { crossing_keys, own_keys }
import ./pottery
import ./role_text { other_name }
import ./spelling { numeral }
import ./studio

table Drawer | label: Str {
  nearby     | "Nearby"
  everything | "All 36"
}

// The tray is for playing on, so it doesn't follow a performance.
live names = studio.current.spelling

pub view Tray() {
  var drawer = Drawer.nearby

  <section class="tray" aria-label="Tray of shards">
    <tabs.Tabs
      id="drawers"
      class="drawers"
      aria-label="Which shards"
      items={Drawer.all}
      selected={@drawer}
      on.select={@drawer = value}
    >
      view label(drawer) { {drawer.label} }
    </tabs.Tabs>
    <tabs.Panel id="drawers">
      match @drawer {
        :nearby => <NearbyShards/>
        :everything => <AllShards/>
      }
    </tabs.Panel>
  </section>
}

// In fifths, with the home key's own chords in the middle.
fn row_of(quality: Quality, home: Key) -> List<Chord> {
  List
    .filled_by(12, root => Chord { root, quality })
    .sorted_by(chord => home.hours_to(Key { ..home, hour: pottery.hour_of(chord) }))
}

view AllShards() {
  live bench = studio.current.bench

  <h2>"Those of {@names.key_name(@bench.home)} are lit"</h2>
  <div class="everything">
    for chord in Quality.all.flat_map(quality => row_of(quality, @bench.home)) key chord {
      // A chord is spelled for home, unless it would take the song through an open way.
      shard = @names.chord_in(chord, @bench.after(chord).home)
      role = @bench.hear(chord)
      fit = "{numeral(role)} in {@names.key_name(role.key)}"
      <button
        class="plain shard"
        class.foreign={role.key != @bench.home}
        class.cue={studio.current.is_cue(chord)}
        aria-label="Play {shard.name()}"
        data-tip="{shard.note_names()}: {fit}{other_name(role, shard, @names)}"
        on.click={studio.play(chord)}
      >
        <ShardIcon shard={shard}/>
      </button>
    }
  </div>
}

view NearbyShards() {
  live bench = studio.current.bench
  live neighbor = @names.key_name(@bench.neighbor)
  live ways_through = @bench.ways_through()

  <div class="nearby">
    <div class="own">
      <h2>"Shards of {@names.key_name(@bench.home)}"</h2>
      <div class="shards">
        for role in @bench.home.roles() key role.degree {
          <ShardButton role={role} shortcut={own_keys[role.degree]}/>
        }
      </div>
    </div>
    <div class="through" tabindex="-1">
      if not @ways_through.is_empty() {
        <h2>"Play one to cross into {@neighbor}"</h2>
        <div class="shards">
          for i, role in @ways_through key role {
            <ShardButton role={role} shortcut={crossing_keys[i]}/>
          }
        </div>
      } else if @bench.is_open() {
        <p>"{@neighbor} has the same seven shards. Choose its pot to move there."</p>
      } else {
        <p>"When a shard fits two pots, the other pot’s shards turn up here."</p>
      }
    </div>
  </div>
}

view ShardButton(role: Role, shortcut: Str) {
  live shard = @names.chord_as(role)

  <button
    class="plain shard"
    class.cue={studio.current.is_cue(role.chord())}
    aria-label="Play {@shard.name()}"
    aria-keyshortcuts={shortcut}
    on.click={studio.play(role.chord())}
  >
    <span class="shortcut">{shortcut}</span>
    <ShardIcon shard={@shard}/>
    <span class="numeral">{numeral(role)}</span>
    <span class="notes">{@shard.note_names()}</span>
  </button>
}
