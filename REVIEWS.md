# Reviews

The five bugs in these two reviews have since been mended. README.md gives what the owner decided.

## 2027-01-08, at 09c4e6f

A second look at the same code, where the review below didn't look. Its two bugs haven't been mended.
Everything here was seen on the release build, in Chromium on Linux, and each case begins on a fresh page.

### Bugs

**1. Playback shows a pivot leading into the wrong key.**

- Input: play C and Am, choose "iii in F major" on the bench, and play B♭. The chart is
  "C major: C (I) | Am (vi = iii)" / "F major: B♭ (IV)". Press "Hear the song".
  - Right: while Am sounds, it hovers between C major and F major, as vi and iii. That's the way that she
    chose and took, and README.md says that in playback the key that a pivot leads into agrees with the
    chart.
  - Seen: it hovers between C major and G major, as vi and ii, with "Am fits both pots, so it opens a way
    to G major." The chart's lit chord says "vi = iii" at the same moment. The song never goes to G major.
    It's the same after a reload.
- So it is if she plays C and Am, chooses F major in "Playing in", and plays F.

**2. Playback calls the key that a pivot leads into by a name that the chart doesn't use.**

- Input: choose F♯ major in "Playing in", choose D♯ minor on the wheel, and press N three times. Press
  "Write as E♭ minor". The chart is "F♯ major: G♯m (ii = iv)" / "E♭ minor: B♭7 (V7) | E♭m (i)". Press
  "Hear the song".
  - Right: G♯m leads from F♯ major into E♭ minor, by the same sentence of README.md.
  - Seen: the second pot is D♯ minor, with "You’ve crossed into D♯ minor." At the next chord it's E♭ minor.

**3. The route's tag on the wheel hides a pot's name.**

- Input: choose G major in "Playing in", and E minor on the wheel, at 1280 by 720 or 390 by 844.
  - Right: "G major" can be read whole. The owner had this mended where a numeral covered a name.
  - Seen: the tag "Am" covers most of the G of "G major", the key that she's in.
- A tag overlaps a name in 12 of the 552 routes at 1280 wide, 20 at 390 and 123 at 320. Others are
  F major to D minor, and at 320, E major to C♯ minor.

### For the owner to decide

- **After a crash, a very quick chord loses the chords just before the crash.** Play C F G, wait 8 s, play
  Am Dm Am Dm, and kill the browser 2 s later. The page reopens with C F G, and the rest comes back within
  about 0.3 s. If 3 is pressed before that, the song is C F G Em, also after a reload. A script lost them
  three times out of three, and lost nothing when it waited 0.2 s, so she would seldom be quick enough.
- **Typing "Nowhere yet" in a closed "Heading for" writes a chord.** Head for G major, and type it. The N
  plays Am, she's in G major, and the route is still there. README.md spares N only after another letter.
- **During playback, the suggestions are for the key that's sounding, but start from the key that she's
  in.** Play C and F, choose E major in "Playing in", play E and A, and press "Hear the song". "Lift it a
  whole step" then offers D major, and heads there from E major, a whole step down. If she's in D major
  already, it only stops the playback.

### Tried, with nothing wrong

- All 84 chords in all 30 written keys, against a separate model of the tickets' rules: the names, notes
  and numerals in the drawer, tips, bench, chips, wheel and chart, and the notes that a visitor's key lacks.
- The synthesizer's output, measured for four chords on each sound. The loudest pitches are the chord's,
  nothing clips, and it wakes after being suspended. It keeps up with six sevenths a second, though not
  with a script that presses keys every few hundredths of a second.
- Back, with and without the browser's page cache, after another tab changed the song. Undo in a tab that
  had been frozen. Two tabs opened at once after a crash that followed Clear. Storage that's blocked.
- Double clicks and double taps on the suggestions, the route, Clear and bringing a song back.
- Shortcuts with Ctrl, Alt, Cmd, Caps Lock and the number pad, and typing in a picker whose list is open.
- The chart following playback at four widths from 320 to 1280.

I didn't hear the sound, or try another browser or a real phone.

## 2027-01-08, at 172b379

Everything here was seen on the built page, in Chromium on Linux.

### Bugs

Both come with typing a key's name in a picker that has the focus and whose list is closed, as
README.md invites you to. Each case begins on a fresh page.

**1. Typing a key's name loses the route, or what was turned down.**

- Input: choose E major on the wheel. Type "E minor" in "Playing in".
  - Right: she's in E minor and still heading for E major, by B, B7, E. That's what she gets if she
    chooses E minor directly, since a change of key keeps the destination.
  - Seen: she's in E minor, the route is gone without a word, and "Heading for" says "Nowhere yet". One
    Undo puts her in E major, which she never chose, still with no route.
- Input: choose D major on the wheel, and turn down Em. The steps are G, A7, D. Type "D major" in
  "Heading for".
  - Right: G, A7, D. README.md says that choosing the destination that you already have isn't a new
    route, and the ticket that a chord that's turned down is never again a pivot of that route.
  - Seen: Em, A7, D.

**2. Typing one key's name renames other keys, even the one that she's writing in.**

- Input: choose G♯ minor in "Playing in", and play G♯m and C♯m. Type "C minor" in "Heading for", and
  press 1.
  - Right: the chart is "G♯ minor: G♯m (i) | C♯m (iv) | G♯m (i)", as it is if she chooses C minor
    directly. README.md says that choosing a name renames that pot and its relative, and no others.
  - Seen: "G♯ minor: G♯m (i) | C♯m (iv)" / "A♭ minor: A♭m (i)". "Playing in" says A♭ minor, also after a
    reload.
- From C major, typing "C minor" there turns the wheel's B major into C♭ major. Typing "G major" in
  either picker turns F♯ major into G♭ major.
- The owner has let the arrow keys rename a pot that they pass. Here she asked for just one key.

### For the owner to decide

README.md names each of these gaps. I tried them, and each could cost her something. The owner has
already settled the silent damaged save, and that only the last cleared song is kept.

- **"Not this chord" often has nothing to offer.** In 144 of the 552 routes between two different keys,
  such as C major to C minor, the first press gives "No other way is as short." If she can't finger
  that chord, she's left with it. This is README.md's open question about longer routes.
- **One chord after Clear can lose the song.** Play four chords, Clear, play a chord and reload. The
  first song is gone from the save. So it is if she clears that one chord before the reload.
- **A damaged save opens as an empty page, with no message.** I cut one short. Its text is set aside
  at the next chord, where she can't reach it.
- **When the browser's storage is full,** the page says so, and a reload loses the chords since then.
- **An earlier page rewrites the song if it saves.** The one from before sevenths turned Cmaj7 into C.
  It and the one from before "Not this chord" both brought back a pivot that was turned down.
- **"Not this chord" closes a way that she has opened by ear.** Head for G major, play Em, which the
  bench says opens a way to G major, and turn down Am. D is then written as a visitor, and she stays in
  C major. Choosing G major on the wheel just after Am does the same.

### Tried, with nothing wrong

- All 552 routes, played to the end, with each pivot turned down until the page refused: 2,436 presses.
  A separate model, which reads only the names on the page, checked the fewest changes, each refusal,
  the chords that stay out, the chart, the pots, the numerals and the spelling of the keys' own chords.
- About 6,400 random steps against that model, with sevenths, visitors, both names of a key, "Write as",
  Undo, Redo, Clear, bringing a song back and reloads.
- Two tabs taking turns, and killing the browser three times, 0.4 s after a change. Nothing was lost.
- Saves from the two earlier pages above, made at several points of a route.
- Songs of 500, 2,000 and 10,000 chords. The last opens in 2 s, and a press takes 0.1 to 0.5 s.
- The pitches of "Hear the route" after turning down two chords, Clear during playback, and shortcuts
  after the focused button is disabled.
- Six windows from 320 to 1280 wide, in which each pot, step and nearby shard can be pressed.

I didn't listen to the sound, or check visitors' spellings against a model of my own.
