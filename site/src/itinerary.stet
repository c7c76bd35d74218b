// The route to the destination, as a row of shards to play.
import icons { Icon }
import ./clay { ShardIcon }
import ./harmony { Chord, Key }
import ./listen { ListenButton }
import ./playback
import ./role_text { RoleText }
import ./route { Step }
import ./sound
import ./studio
import ./trip { Trip }

pub view Itinerary() {
  <section id="route" class="route" aria-label="Route" tabindex="-1">
    if studio.shown.trip is some(trip) { <Steps trip={trip}/> } else { <Suggestions/> }
  </section>
}

// Key changes that songwriters often reach for, as hours clockwise from home.
fn suggestions(home: Key) -> List<(Text, Key)> {
  [
    ("Lift it a whole step", home.turned(2)),
    ("Lift it a half step", home.turned(7)),
    (if home.mode == :major { "Darken it" } else { "Brighten it" }, home.parallel()),
    ("Go to the far side", home.turned(6)),
  ]
}

// A route starts from the key that she's in, so these don't follow a performance.
view Suggestions() {
  live home = studio.current.bench.home
  live names = studio.current_names

  <h2>"Stuck in {@names.key_name(@home)}?"</h2>
  <p>"Choose any pot on the wheel, and the shortest way there lights up. Or try one of these."</p>
  <div class="suggestions">
    for (reason, to) in suggestions(@home) key to {
      <button
        class="plain suggestion"
        aria-label="{reason}: {@names.key_name(to)}"
        on.click={studio.head_for(to)}
      >
        <small>{reason}</small>
        <b>{@names.key_name(to)}</b>
      </button>
    }
  </div>
}

view Steps(trip: Trip) {
  live steps = trip.steps()
  live changes = route.count_pivots(@steps).with_noun("key change", "key changes")
  live to = studio.shown_names.key_name(trip.to)
  live has_arrived = trip.done >= @steps.size

  <header>
    <hgroup aria-live="polite">
      <h2 class.arrived={@has_arrived}>
        if @has_arrived { "You’ve arrived in {@to}" } else { "The way to {@to}" }
      </h2>
      if trip.from == trip.to {
        <p>"You’re through. Now make it feel like home."</p>
      } else {
        <p>"{@changes} from {studio.shown_names.key_name(trip.from)}, the fewest possible"</p>
      }
    </hgroup>
    <ListenButton piece={:route} label="Hear the route" disabled={studio.current.cue() is none}/>
    <button class="ghost icon small" aria-label="Put the route away" on.click={studio.end_trip()}>
      <Icon name={icons.x}/>
    </button>
  </header>
  <ol>
    for i, step in @steps key i {
      <li class.done={i < trip.done}>
        <StepButton step={step} is_next={i == trip.done}/>
        if i == trip.done and studio.shown.next_pivot() is some(chord) { <TurnDown chord={chord}/> }
      </li>
    }
  </ol>
}

view TurnDown(chord: Chord) {
  // While the route is being heard, the lit step runs ahead of the one that she's at.
  live is_ahead = playback.piece == :route

  <button class="link turn-down" disabled={@is_ahead} on.click={studio.turn_down(chord)}>
    "Not this chord"
  </button>
  <p class="dead-end" role="status">
    if studio.has_no_other_route and not @is_ahead { "No other way is as short." }
  </p>
}

// Only the next step goes into the song. The others can be listened to without losing one's place.
view StepButton(step: Step, is_next: Bool) {
  live shard = studio.shown_names.chord_as(step.role)
  live name = @shard.name()

  <button
    class="plain step"
    class.cue={is_next}
    disabled={playback.piece == :route}
    aria-label={if is_next { "Play the next step, {@name}" } else { "Listen to {@name}" }}
    on.click={
      if is_next { studio.play(step.role.chord()) } else { sound.strike(step.role.chord()) }
    }
  >
    <span class="piece"><ShardIcon shard={@shard}/></span>
    <small class="role-line"><RoleText role={step.role} shard={@shard}/></small>
    if step.next_role is some(next) {
      <small class="role-line"><RoleText role={next} shard={@shard}/></small>
    } else {
      <small>
        if step.role.degree == 0 { "home" } else { "leads home" }
      </small>
    }
  </button>
}
