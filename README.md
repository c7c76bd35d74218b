# Chords That Fit Twice

This page helps a songwriter who's stuck in one key to reach another. Each key is drawn as a pot, and
each chord as a shard that looks the same in every pot that it fits. A chord that fits two keys can lead
from one to the other, and is then called a *pivot*. The page makes its own sound.

## Running it

It's written in Stet, whose pages are experimental.

    stet run --watch    # serves it at http://127.0.0.1:8080
    stet prove
    stet test
    stet release        # writes the site to site/dist

## A first song

The *wheel* has all 24 pots round the circle of fifths, which is read as a clock, so neighbors are an
*hour* apart. The *tray* has the shards to play. The *bench* shows two pots close up, with your newest
chord between them. The *chart* along the bottom is your song, with a *passage* for each stay in a key.

1. A fresh page is in C major. Press **C** and then **Am** in the tray. The bench shows that Am is vi in
   C major and ii in G major.
2. Press **D**, which of those two only G major has. You've changed key *by ear*.
3. Choose **A major** on the wheel. The page lights a *route* there, whose steps are Bm, E7 and A.
4. Press each of those steps in turn, or press the **N** key three times.
5. Press **Copy**, and you have this chart:

       C major: C (I) | Am (vi = ii)
       G major: D (V) | Bm (iii = ii)
       A major: E7 (V7) | A (I)

"Hear the song" plays it back, and the Sevenths switch swaps the tray's triads for sevenths. On the
keyboard, 1 to 7 play the key's chords, V plays a minor key's V, and `8 9 0 - = [ ] \` play those that
cross over. "How it works", at the top right, lists the other shortcuts.

## What's proved, and what's only tested

These are proved for every input:

- A chord has a role in a key exactly when the key has all its notes. A pot gets just those of the last
  eight chords that fit it, and each has its own piece, apart from a triad and its seventh.
- A route leads through shared triads to its cadence, and no chain of shared chords has fewer key
  changes. Whatever you do, what's left of it is a shortest one from your key, and a chord that counts
  moves you on by one step. That the route agrees with the song is also checked on every change and load.
- A pivot can be turned down exactly when a route as short remains. It stays out of that route, and your
  chords, key, destination and played steps are kept.
- A chord changes the key only if it fits the new one, and it or the chord before it fits both. A chord
  of the key that's played by ear fits both pots on the bench. After a minor key's V, the other pot is
  the major key of the same tonic, unless the route leads elsewhere.
- Under all 30 names of keys, scales and chords have the right sounds, letters and signs. An outside chord
  gets the best spelling with at most two signs on a note, and the notes that keep it out are the right
  ones.
- The chart has each chord once, in order, under the name that it was played in, and marks exactly the
  pivots. "Write as" renames only its passage. Playback's bench and names agree with the chart.
- The notes that are chosen to sound are the chord's own, with the root in the bass.
- A save holds the whole song, and the cleared one while the chart is empty. An old save keeps its
  chords, passages and names, and a destination that it hadn't reached.

The proofs cover working out those answers. Everything else is only tested. That includes what's drawn
and copied, the numerals, which key's names each view uses, the controls, Undo, playing back, tabs, and
saves as text. It also includes the order of equally short routes, the steps that are left of an old
save's route, and that a triple sharp or flat is never better. Slow models check all 576 routes, all 84
chords in every key, and the whole page through generated sessions. No test hears the sound, checks the
style sheets' colors or animations, or kills the browser.

## The rules

### A shard joins a pot only if all its notes belong to that key

- There are 36 major, minor and diminished triads, and 48 sevenths, as in G7, Cmaj7, Am7 and Bø7. Your
  last eight chords join every pot that they fit.
- A seventh is its triad's shard with a mark. On a pot they share a piece, which shows the newer.
- A minor key has its signature's notes, and also its raised seventh note for V and V7 alone. So A minor
  has both Em and E, but neither Fm nor G♯°. V comes last in the tray, and goes in the handle as the
  pot's eighth piece. The raised note comes last in the bench's scale.

### Each route uses the fewest key changes available through shared chords

- A route has at most two pivots, which are triads, and then a cadence, which is the new key's V7 and
  tonic. Going to a relative key counts as a change.
- A step counts when you play its triad or a seventh on it, if that fits the step's key, or both keys of a
  pivot. The tray lights a shard that counts, beside the Sevenths switch if need be.
- Any other chord is heard by ear. If you change key off the route, it starts again from there.
- "Not this chord" silently swaps the next pivot for that of another route as short, and keeps your song
  and played steps. If there's none, nothing is turned down, and the page says so until the song changes.
- A chord that's turned down is never again a pivot of that route, though it may be in the cadence. A new
  route forgets those chords, but choosing the same destination again isn't a new route.

Among routes that are as short, the order is this:

- The pivots into a major key are its ii, IV, vi, iii, I, V and vii°, and into a minor key its iv, VI,
  III, v, i, VII, ii° and V. All are offered, with the later steps kept, before another key to stop in.
- With two changes, a route of three or four hours first stops two hours along, in the same mode. A longer
  one stops at the first minor key that shares a chord with both ends, looking from its own hour the
  shorter way round, or clockwise in a tie.
- After that, it prefers the stop that makes the least distance round the wheel, then the nearest, then
  one of the same mode, and then the clockwise one.

### Note names are spelled correctly for the key in which they appear

- A key's scale and chords follow its signature, and a raised note keeps its letter. A chord takes every
  other letter, and adding a seventh never renames its triad.
- A chord from outside your key is a *visitor*, unless it would take you into another key, which then
  spells it. A visitor takes the spelling whose triad is fewest semitones from the signature's notes of
  the same letters. A tie goes to the triad with fewer signs, and then to the sharper. So E major is
  visited by G♯ B♯ D♯, and D♭ major by B♭♭.
- On each pot, a shard has that pot's spelling, and where its role in another key is given, so is any
  other name. The bench says which of a chord's sounds a key lacks, or else that its raised note is for V
  and V7 alone.
- Six pots have two names, such as F♯ and G♭ major. Picking one at the top of the page renames that pot
  and its relative, but no chord that's already written.

### Changing key by ear

- You cross over by playing a chord that only the bench's other pot has, straight after one that fits
  both. A new route, or turning down a pivot, closes that way and puts its own pivot on the bench.
- After a minor key's V or V7, the other pot is the major key of the same tonic, unless the route pivots
  on that chord or its next key has it too.

### The chart and playback

- A chord stays under the name that its key had when you played it, so playing on under the other name
  begins a new passage. A pivot is written under the key that it leaves.
- A chord is marked as a pivot when another key follows it and it fits both, however you got there. The
  key that you're in follows the last chord.
- "Write as" respells one passage, and joins it to neighbors of that name. If it's the last and you're
  still in its key, the pot takes the name too.
- Playback uses the chart's names. A marked pivot hovers between the two keys of its mark, and any other
  chord shows the bench that it left. The pickers, tray and suggestions stay with the key that you're in.

### Undo, the pickers and saving

- Each change to the song is a step of Undo, stops playback, and ends what can be redone. The Sevenths
  switch is no part of the song, and a reload turns it off.
- Letters or arrows in a closed picker, each within a second of the last, are one choice, as if you had
  picked the key where you stop. Stopping where you began changes nothing. Any other change, or leaving
  the picker, ends the choice first, and a pick from the open list is a choice by itself.
- "Heading for" skips the key that you're in, unless it's your destination and its cadence is left.
- Shortcuts work in the pickers too, except for N, R, S and V within a second of another letter. So you
  can type "E minor", but the N of "Nowhere yet" plays the next step.
- The browser keeps the song and its route, even through a crash, and all its tabs share them.
- Clear doesn't ask first. While the chart is empty, "Bring back the cleared song" restores the last one
  cleared, with its key, names and route, even after a reload or in another tab. A Clear counts even if
  it's undone, and counts again if it's redone.
- An older page's song keeps its chords, names, passages and key, and takes today's numerals. A saved
  route that no longer fits goes on to the same destination from where you are.

## Limits

- It has been tried only in Chromium, with Linux's fonts, and not on keyboards where `[`, `]` and `\`
  need AltGr or Option.
- On the narrowest phones, a minor pot's handle can cover part of its neighbor's name.
- Undo and Redo reach 200 steps, and last until a reload or a change in another tab. Even passing a key in
  a picker is such a change.
- If you play a chord after Clear and then reload, the cleared song is out of reach.
- A save that can't be read is set aside silently, under "song.unread", and the page opens without it.
- A chord that's played the instant that the page reopens after a crash can lose those just before it.
- If a save fails, the page says so and keeps your chords. If you then play in another tab too, the last
  to save wins.
- An older page can read today's save, but if it saves, it loses what it doesn't know. Sevenths become
  triads, a minor key's V becomes v, and passages take their pots' names. The cleared song and the chords
  that were turned down go.

## The code

It's all in `site/src`, with each file's tests and styles beside it.

| Part | Files |
|-|-|
| Music | `harmony`, `spelling`, `pot_names`, `route`, `bench`, `voicing` |
| The song | `song`, `trip`, `chart`, `write_as`, `performance`, `draft` (Undo), `save`, `old_saves` |
| Pots | `pottery` |
| State and input | `studio`, `autosave`, `playback`, `sound`, `synth`, `keyboard`, `typeahead` |
| Views | `app`, `header`, `key_picker`, `wheel`, `workbench`, `itinerary`, `tray`, `shelf`, `help` |
| Shared views | `clay`, `listen`, `role_text` |

The first three rows have no state or views, and hold the claims. A view reads `studio.shown` if it
follows playback, and `studio.current` if it doesn't. The slow models are the `*_model.tests` files, and
the tests share `helpers.tests`.

Of Stet's parts it uses the look, icons, dialog, tabs, tooltips, shortcuts and undo. It leaves out menus,
because a plain select suits the pickers, and sortable, because each chord's key follows from those before
it. It leaves out toasts, because one would cover a button wherever it was put.
