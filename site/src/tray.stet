// The tray of shards to play.
import ./clay { ShardIcon }
import ./harmony { Role }
import ./spelling { numeral }
import ./studio

pub view Tray() {
  <section class="tray" aria-label="Tray of shards"><NearbyShards/></section>
}

view NearbyShards() {
  live bench = studio.current.bench
  live neighbor = studio.spelling.key_name(@bench.neighbor)
  live ways_through = @bench.ways_through()

  <div class="nearby">
    <div class="own">
      <h2>"Shards of {studio.spelling.key_name(@bench.home)}"</h2>
      <div class="shards">
        for role in @bench.home.roles() key role.degree { <ShardButton role={role}/> }
      </div>
    </div>
    <div class="through" tabindex="-1">
      if not @ways_through.is_empty() {
        <h2>"Play one to cross into {@neighbor}"</h2>
        <div class="shards">
          for role in @ways_through key role { <ShardButton role={role}/> }
        </div>
      } else if @bench.is_open() {
        <p>"{@neighbor} has the same seven shards. Choose its pot to move there."</p>
      } else {
        <p>"When a shard fits two pots, the other pot’s shards turn up here."</p>
      }
    </div>
  </div>
}

view ShardButton(role: Role) {
  <button
    class="plain shard"
    class.cue={studio.current.is_cue(role.chord())}
    aria-label="Play {studio.spelling.chord_name(role)}"
    on.click={studio.play(role.chord())}
  >
    <ShardIcon role={role}/>
    <span class="numeral">{numeral(role)}</span>
    <span class="notes">{studio.spelling.note_names(role)}</span>
  </button>
}
