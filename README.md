# Chords That Fit Twice

A page for a songwriter who's stuck in one key. Every key is a pot, broken into its seven chords.
A chord is the same shard, with the same shape and glaze, in every pot that it fits, so you can see
the chords that lead from one key to another. The page synthesizes its own sound.

It's written in Stet, whose pages are experimental, and it has been tried only in Chromium.

    stet run --watch    # serves it at http://127.0.0.1:8080
    stet prove
    stet test
    stet release        # writes the site to site/dist

## Using it

- **Play shards** from the tray, or with the keyboard's number row. Your last eight chords assemble
  on every pot that they belong to. The newest hovers between two pots, with its role in each.
- **Change key by ear.** After a chord that fits both pots, play one that only the other pot has.
- **Or choose a pot** on the wheel, and play the lit shards in order. You can play the key's other
  chords in between, and if you cross into another key, the route starts again from there.
- **Your song** is written along the bottom, to hear, copy, undo or clear. The browser keeps it.

## The rules

### A shard joins a pot only if all its notes belong to that key

Proved, in `harmony.stet`, `song.stet` and `pottery.stet`:

- A chord has a role in a key exactly when all three of its notes are in that key.
- Given the recent chords, a pot gets all those that fit it, and no others.
- No two chords of a key take the same place in its pot.

Picking out the last eight chords is only tested.

### Each route uses the fewest key changes available through shared chords

Proved, in `route.stet`:

- Between any two keys, the pivots that are found lead from the first to the second, and each is a
  chord of both the key that it leaves and the key that it enters.
- No other chain of shared chords gets there in fewer changes.

Turning the pivots into steps, adding the cadence, and keeping your place on the route are only
tested. A test also compares all 576 routes with a breadth-first search.

### Note names are spelled correctly for the key in which they appear

Proved, in `spelling.stet`, for all 30 written keys:

- Each note of a scale or a chord stands for the right sound, and has the sharp or flat that the key
  signature gives it.
- A scale takes each letter in turn, and a chord takes every other letter.

Turning those notes into text, the Roman numerals, and which key a shard is shown in are only tested.

### The rest

It's proved that the notes chosen for the synthesizer are the chord's own, with the root in the bass.
It's also proved that, by ear, the bench changes key only straight after a chord that both keys have.

No proof covers what's drawn. Page tests read back the pots, the bench, the tray, the route and the
chart, and try playback, Undo, saving, the keyboard and a phone's screen. They check the frequencies
that are sent to the synthesizer, and that it runs in Chromium, but not how it sounds.

## Choices that the brief left open

- The chords are the 36 major, minor and diminished triads.
- A minor key has the seven notes of its signature. So E major doesn't join A minor's pot, and a key
  and its relative have the same shards. Going from one to the other counts as one key change.
- A route ends with two more chords, V I or VII i, so that the new key sounds like home. They're the
  destination's own, and needn't be shared.
- A chord from outside the key, with no way open to it, is a *visitor*. It joins the pots that it
  fits, is spelled for one of them, and doesn't change the key.
- Six pots have two names, such as F♯ and G♭ major. Choosing a name at the top of the page respells
  that pot and its relative everywhere.

## The code

It's all in `site/src`, with each file's tests and styles beside it.

| | |
|-|-|
| Rules, with no state or views | `harmony`, `spelling`, `route`, `bench`, `song`, `chart`, `voicing`, `pottery` |
| State, sound and keys | `studio`, `synth`, `keyboard` |
| Views | `app`, `header`, `wheel`, `workbench`, `itinerary`, `tray`, `shelf`, `help` |
| Pieces that the views share | `clay`, `listen`, `role_text` |

Of Stet's parts it uses the look, icons, dialog, tabs, toasts, tooltips, shortcuts and undo. It leaves
out menus, because the key pickers are plain text, which the browser's own select suits. It leaves out
sortable, because each chord's key follows from those before it, so the chart isn't for rearranging.
