# Chords That Fit Twice

A page for a songwriter who's stuck in one key. Every key is a pot, broken into its chords.
A chord is the same shard, with the same shape and glaze, in every pot that it fits, so you can see
the chords that lead from one key to another. The page synthesizes its own sound.

It's written in Stet, whose pages are experimental, and it has been tried only in Chromium.

    stet run --watch    # serves it at http://127.0.0.1:8080
    stet prove
    stet test
    stet release        # writes the site to site/dist

## Using it

- **Play shards** from the tray, or with the keyboard's number row. Your last eight chords assemble
  on every pot that they belong to. The newest hovers between two pots, with its role in each.
- **Turn on Sevenths** to swap the triads for sevenths, in both drawers and on the keyboard. That's no
  change to the song, and the switch is off again after a reload.
- **Change key by ear.** After a chord that fits both pots, play one that only the other pot has.
- **Or choose a pot** on the wheel, and play the lit shards in order. You can play the key's other
  chords in between, and if you cross into another key, the route starts again from there.
- **Press "Not this chord"** under the route's next pivot for another way to the same key.
- **Your song** is written along the bottom, to hear, copy or clear. The browser keeps it, even
  through a crash, and all its tabs share it.
- **Undo and Redo** are on Ctrl+Z and Ctrl+Shift+Z, or Cmd on a Mac. Undo and then Redo leave the song
  exactly as it was. Any new change to the song ends what can be redone, even choosing a key.
- **Clear** doesn't ask first. While the chart is empty, "Bring back the cleared song" returns it with
  its key, names and route, as one step of Undo, also after a reload and in another tab.
- **The shortcuts** are 1 to 7 for the key's degrees, V for a minor key's V, and `8 9 0 - = [ ] \` for
  the shards that cross over. They work in the pickers at the top too. N, R, S and V don't within a
  second of another letter there, so that you can type "E minor".

## The rules

Where a rule below is called proved, that covers working out the answer. These are only tested:

- What's drawn, lit, written out as text or copied, and which key's names each view uses.
- What each button, picker and shortcut does.
- Undo, Redo, playback, and which cleared song is on offer.
- Writing a save to the browser as text, and reading it back.

### Typing or arrowing to a key

- Keys that you press in a closed picker, letters or arrows, each within one second of the last, are one
  choice. It gives the same song, names and route as choosing directly the key where you stop. The page
  shows the keys that you pass, but they leave no trace.
- That's one step of Undo. If you stop where you began it's none, and Redo still has what it had.
- Playing a chord, any other change to the song, or leaving the picker ends the choice at once, and comes
  after it. A pick from the open list is a choice by itself.
- "Heading for" skips the key that you're in, unless that's your destination and its cadence is still
  to play. So in C major, typing "C major" there stops at C minor.

All of that is only tested. A test arrows at random in one browser, chooses the same key directly in
another, and compares their saves, Undo and Redo. Others type names in Chromium.

### Sevenths

- There are four kinds on every root, written G7, Cmaj7, Am7 and Bø7, with numerals such as V7, Imaj7,
  vi7 and viiø7. All four notes sound, over the root in the bass.
- A seventh fits a key when all four notes do. Otherwise it's a visitor, even if its triad fits.
- It's spelled as its triad is in that key, plus a note on the seventh letter from the root.
- It's drawn as its triad's shard with a mark. On a pot the two share a piece, which shows the newer.

### A minor key's dominant

- A minor key has the seven notes of its signature. It also has its raised seventh note, G♯ in
  A minor, for two chords alone: V and V7. It keeps v and VII, and its relative major gains nothing.
- So Fm and G♯° are visitors in A minor. Visitors are spelled against the signature's seven notes.
- After V or V7 in a minor key, the bench shows the major key of the same tonic, unless your route
  leads elsewhere.
- V is a shared chord like any other, so no route needs more than two key changes.
- V comes last in the tray, and the bench's scale has the raised note last, in a dashed box.
- On a pot, V has the same shape as VII, so its piece is in the handle. A minor pot is whole with all
  eight.

### Following a route

- Suggested pivots are triads, and every route ends V7 I, or V7 i.
- A step counts when you play its triad or a seventh on that triad, if what you play fits the step's
  key, or both keys of a pivot. The chart writes what you played. Any other chord is heard by ear.
- The route's next step is always lit, and N plays it as shown. The tray lights its triad or seventh,
  as the switch is set. If that seventh wouldn't count, the triad is offered beside the switch.
- A song that was saved before there were sevenths keeps its chords, names, passages and key. Its
  numerals follow today's rules, and its route goes on to the same destination from where you are.

Where several routes are as short, the first that's offered is chosen like this:

- Keys up to two hours apart on the wheel pivot on the first of these that they share: the new key's
  ii, IV, vi or iii if it's major, and its iv, VI, III or v if it's minor.
- Keys further apart that share a chord have only the one, a minor key's V.
- Otherwise a route of three or four hours stops two hours along, in a key of the mode that it left.
  These are the routes that the page had before minor keys had a V.
- A longer one stops at the first minor key on the way that shares a chord with both ends. It looks
  from the hour that it leaves, the shorter way round, or clockwise to the opposite hour. So C major
  reaches B major through A minor, F♯ major through E minor, and D♭ major through C minor.

### Turning down a pivot

- Turning down a chord never changes the chart, your key or your destination, and nothing sounds.
- A chord that you've turned down is never again a pivot of that route. It may still be in the
  cadence, and if you play it out of turn it's heard by ear.
- Only the next step can be turned down, and only if it's a pivot. The steps that you've played stay.
- The new route has as few key changes as the old. If there's no such route, the page says so until
  the song next changes. That chord then isn't turned down, and there's nothing to undo.
- The bench puts down any chord that it holds, and offers the new pivot, as it does for a new route.
- Each change is one step of Undo, and is saved. A new route starts with nothing turned down. Choosing
  the destination that you already have isn't a new route.

The other ways are offered in this order:

- First come the other triads that lead into the same next key, with the later steps kept. For a major
  key the order is its ii, IV, vi, iii, I, V and vii°, and for a minor key its iv, VI, III, v, i, VII,
  ii° and V.
- Then a route with two changes to go stops in another key. It takes the one that makes the way round
  the wheel shortest, then the nearest to the key that it leaves, then one of that key's mode, and then
  the clockwise one. So C major reaches E major through D major, and then through A minor.

Proved, in `song.stet` and `route.stet`:

- Turning down a chord keeps the song's chords, their names, your key and your destination.
- No pivot of the route is a chord that you've turned down.
- The next pivot can be turned down exactly when the triads that are left can still take you to the
  destination in as few key changes. Otherwise the song is unchanged.
- The steps that you've played stay as they were, and the bench shows the new pivot's two keys.
- What's turned down is kept while you follow the route or play within the key. It's forgotten when you
  choose another destination or key, or cross by ear.

Only tested: the order of the other ways, that the later steps are kept, and that nothing sounds. A
test turns down every pivot on offer, from every point of every route, and compares each with a slow
model.

### A shard joins a pot only if all its notes belong to that key

Proved, in `harmony.stet`, `song.stet`, `bench.stet` and `pottery.stet`:

- A chord has a role in a key exactly when all its notes, three or four, are in that key. The raised
  note lets V and V7 into a minor key, no other chord, and nothing into its relative major.
- Playing a chord adds that chord to the song, and keeps those before it.
- The recent chords are the song's last eight, or all of them if it has fewer.
- A pot gets each recent chord that fits it, once, and no others. Of a triad and its seventh that
  both fit, it gets just the newer.
- No other two chords of a key take the same piece of its pot.
- A chord of the key that's played by ear fits both pots on the bench, and they're different pots.

Only tested: that the handle's piece lies clear of the others. A test plays all 84 chords, and knows
each shard on the page by its shape, glaze and mark.

### Each route uses the fewest key changes available through shared chords

Proved, in `route.stet`:

- Between any two keys, the steps lead from the first to the second. Each is a chord of both the key
  that it's played in and the key that it leaves you in, and the last two are V7 and the tonic.
- That takes at most two key changes, and no other chain of shared chords takes fewer, even with
  sevenths or a minor key's V.
- The steps and the wheel's route have the same pivots, and those are triads.
- All of that holds whatever has been turned down.

Proved, in `song.stet`:

- What's left of the route is always a shortest one from the key that you're in. Its next step is in
  that key, and it runs out only in the destination. That stays so when you play any chord, choose a
  key or a destination, turn down a pivot, put another pot on the bench or rewrite a passage.
- A chord that counts for the next step moves you on by one, and for a pivot it has to fit both
  keys. Any other chord keeps your destination. It keeps your place too, unless it changes the key,
  and then the route starts from there.
- A chord changes the key only if it fits the new one, and it or the chord before it fits both.

The page also checks, on every change and load, that the route and the bench agree with the song. A
saved song where they don't, which this page never writes, gets a fresh route. It's proved to keep its
chords, key and spelling, and its destination unless it's in that key already.

Only tested: which route is offered where several are as short. Tests also compare all 576 routes with
a breadth-first search and with the earlier page's routes, and play each to its end.

### Note names are spelled correctly for the key in which they appear

A chord from outside the key, with no way open to it, is a *visitor*. It's spelled for the key that
it visits, which in the chart is the key of its passage:

- Its notes take every other letter.
- It takes the spelling that alters the key's notes least, adding up the semitones by which each
  note differs from the signature's note of the same letter. So E major is visited by G♯ B♯ D♯.
- A tie goes to the spelling whose three notes have fewer sharp and flat signs, and then to the
  sharper one.
- Only its triad is weighed. A seventh follows from that, so C major is visited by D♭ F A♭ C♭.
- A double sharp is written ♯♯, and a double flat ♭♭.

On a pot that it fits, a shard keeps that pot's spelling. Where the bench or a tip gives a visitor's
role in a key that names it differently, it gives that name too. A chord that would cross through an
open way is no visitor, and is spelled for the key that it enters.

Proved, in `spelling.stet`, for all 30 written keys:

- Each note of a scale or a chord stands for the right sound, in a visitor too.
- A scale takes each letter in turn, and any chord takes every other letter.
- A key's scale and its own chords have the sharps or flats that its signature gives them, apart
  from the raised note in V and V7, which keeps the letter of the note that it raises.
- Adding a seventh never renames a triad's notes.
- Every visiting triad has a spelling with at most two signs on a note, and gets the best of those by
  the rule above. Two signs are enough for its seventh too.
- That spelling depends only on the chord and on the written name of the key that it visits.
- Choosing a key's name renames that pot and its relative, and no others.
- When a chord doesn't fit a key, the notes that are named as missing are exactly those whose sounds
  the key lacks. Its raised note is never one of them. If none is missing, the chord has that note.

Only tested: the Roman numerals, and that a triple sharp or flat would never be better. A test compares
all 84 chords in all 30 keys with a slow model of the rule. Others compare the names on the wheel, the
bench, the route, the tray, the chart and Copy with that model. They do so along a route from each of
the 30 keys, after generated sessions, and through playback under all eight ways of naming the pots.

### The chart stays as you wrote it

- A chord stays under the name that its key had when it was played, and never changes its sound.
- Playing on in the same pot under its other name begins a new passage, and marks no pivot.
- A passage whose key has two names offers the other at its heading, as "Write as G♭ major". That
  respells this passage alone, visitors included, and joins it to any beside it of the same name. If
  it's the last passage and you're still in its key, the pot takes that name too. It's one step of
  Undo, and nothing else renames a chord in the chart.
- Copy agrees with the chart. So do the sounding chord and its key during playback. The pickers, the
  tray, and the suggestions with their heading stay with the key that you're in, and keep the names that
  you'd play on in.
- In playback, a chord that the chart marks as a pivot hovers between the two keys of that mark, with
  those roles and under the chart's names, however you changed key. After the last chord, the second key
  is the one that you're in, as "Playing in" names it. The two may be relatives with different
  signatures, such as F♯ major and E♭ minor. Any other chord shows the bench as it left it.
- A song from an earlier page opens written as that page wrote it.

Proved, in `song.stet`, `chart.stet` and `save.stet`:

- A chord that's played goes under the name that its key has then. Playing, choosing a key or a
  destination, putting the route away and changing the bench keep the earlier chords and their names.
- The chart has each chord once and in order, under that name. No passage is empty, and two in a row
  never have the same heading.
- A chord's passage is in the key that you played it in. If it took you into a new key and doesn't fit
  the old one, it's in the new one.
- A chord is marked as a pivot, with its role in the next key, exactly when another key follows it and
  it fits both. The last chord is followed by the key that you're in now, so its mark can still change.
- "Write as" gives the new name to the chords of that passage and no others, and changes no chord's
  sound or key. The pot takes the name exactly when the rule above says.
- The name that's chosen for a chord's key in playback is the chart's. So is the name for the key that a
  pivot leads into, or after the last chord, it's the one that you'd play on in.
- The bench that's chosen for a pivot in playback has the two keys of its mark, in order, and it fits
  both. For any other chord it's the bench that the chord left.
- A save holds the whole song, and while the chart is empty, the whole cleared song too.
- In a song from an earlier page, each chord has the sound, the key and the key's name that it had
  there. A route that hadn't reached its last key keeps its destination.

Only tested: that each chord is spelled for its heading, and which steps are left of an earlier page's
route. A test tries that from every point of every one.

### The rest

Proved, in `voicing.stet`, `bench.stet` and `song.stet`:

- The notes chosen for the synthesizer are the chord's own, with the root in the bass.
- By ear, you change key only straight after a chord that both keys have.
- After a minor key's V or V7, the bench shows the major key of the same tonic. If you play it by ear
  and the route's next key has it too, the bench shows that key instead. This doesn't cover a route's
  pivot: after E on the way from E major to A minor, the bench shows those two keys.

Page tests read back the pots, the bench, the tray, the route and the chart, and try playback, Undo,
Redo, saving, two tabs, the keyboard and a phone's screen. In five windows from 320 to 1920 wide, they
check that no numeral on the wheel covers a name, and that no route's tag covers a name or another tag.
Each tag is on its own leg and not the other. In four windows, they check that the labels of a tray full
of sevenths keep clear of each other. At six widths, the route's steps are in one row, and in six
windows, Copy's notice covers no control. All that is with the fonts that Chromium has on Linux. They
check the frequencies that are sent to the synthesizer, and that it runs in Chromium. No test checks how
it sounds, or the colors and animations in the style sheets. Nor does one kill the browser: they only
check that the song is saved in the area that outlasts a crash.

## Choices that the brief left open

- The chords are the 36 major, minor and diminished triads, and the 48 sevenths.
- Going from a key to its relative counts as one key change.
- A route's last two chords make the new key sound like home. They're the destination's own, and
  needn't be shared.
- A visitor joins the pots that it fits, and doesn't change the key. The bench names the notes whose
  sounds the key lacks. For E♯° in C major that's only G♯, since E♯ sounds as F. If it lacks none, the
  bench says that the raised note is for V and V7 alone.
- A route "leads elsewhere" after V only if its next key has that chord too. So the major key of the
  same tonic is also shown after a cadence's V7, and after you cross into the minor key by ear on V.
- "Fewer signs" counts all three notes of a visitor's triad, and the rare names that the rule gives in far
  keys stand, such as B♭♭ in D♭ major.
- The bench may show a pot that the chord doesn't fit, and then says why. It does for a visitor, a
  chord that crosses over and some of a cadence. The wheel and the chips have its other roles.
- "Not this chord" never offers a longer route. From C major to D major you're offered Em and then G,
  and then told that no other way is as short, though two changes through G major would get there.
- A new route, or turning down a pivot, closes a way that was open by ear.
- N as the first letter in a picker plays the route's next step, even if you meant to type "Nowhere yet".
- The chart marks a chord as a pivot whenever it fits both its own key and the one that follows,
  however you got there. So picking a key that the last chord fits marks that chord at once.
- Six pots have two names, such as F♯ and G♭ major. Choosing a name at the top of the page renames
  that pot and its relative for the wheel, bench, tray and route, and for chords played from then on.

## Limits

- Undo and Redo reach 200 steps, and last until a reload or a change in another tab. Each key that you
  pass in a picker is saved at once, so other tabs take it for a change, even if you stop where you began.
- Only the song that was last cleared is kept. That's so even if that Clear was then undone, and
  redoing a Clear counts as clearing again.
- The cleared song is offered only on an empty chart. So if you play a chord after Clear and then
  reload, it's out of reach.
- A save that can't be read is set aside silently, under "song.unread", and the page opens without
  that song. This page never writes such a save.
- A chord that's played the instant that the page reopens after a crash can lose those that were played
  just before the crash.
- If a save fails, the page says so and keeps your chords. If you then play in another tab too, the
  last tab to save wins.
- An earlier page can read this one's save, but takes each seventh for its triad, and a minor key's V
  for v. If it saves over it, they stay so. With a page from before "Write as", the passages also take
  their pots' names again, and the cleared song goes.
- A page from before "Not this chord" shows the route with nothing turned down, and if it saves, those
  chords are forgotten.
- On some keyboards `[`, `]` and `\` need AltGr or Option, and they haven't been tried there.

## The code

It's all in `site/src`, with each file's tests and styles beside it. `visitors.tests`, `sevenths.tests`,
`dominant.tests`, `turning_down.tests`, `pickers.tests` and `playback.tests` follow those through the
whole page, and `sessions.tests` plays whole sessions. `page_model.tests` says what the page should show
for a song, `spelling_model.tests` how each chord should be written, and `route_model.tests` what the
routes were, and in what order the other ways come.

| | |
|-|-|
| Rules, with no state or views | `harmony`, `spelling`, `route`, `bench`, `song`, `chart`, `save`, `voicing`, `pottery` |
| State, sound and keys | `studio`, `synth`, `keyboard` |
| Views | `app`, `header`, `wheel`, `workbench`, `itinerary`, `tray`, `shelf`, `help` |
| Pieces that the views share | `clay`, `listen`, `role_text` |

Of Stet's parts it uses the look, icons, dialog, tabs, tooltips, shortcuts and undo. It leaves out
menus, because the key pickers are plain text, which the browser's own select suits. It leaves out
sortable, because each chord's key follows from those before it, so the chart isn't for rearranging. It
leaves out toasts, because the page scrolls on a phone and is full of buttons, so one would cover some
wherever it was put. "No other way is as short" is beside the route, and Copy's notice has a line of its
own above that button.
