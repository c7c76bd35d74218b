// Which shards are on a pot and where, the shapes of the pot and its pieces, and their glazes.
// A pot is drawn around the origin, about 104 units wide and 112 high.
import ./harmony { Chord, Hour, Key, Role, has_all_notes }

pub data Point { x: F64, y: F64 }

pub fn Point.text(self) -> Text { "{@x.to_fixed(1)} {@y.to_fixed(1)}" }

// Major chords make the shoulders, minor ones the belly and foot, and a diminished one the neck.
// The place depends on the triad alone, so it's the very same shard in every pot that it fits.
//
// A key's three major chords have roots a fifth apart, as F, C and G do, and so have its three
// minor ones. A fifth is 7 semitones and an octave 12, so each fifth adds 1 to `root % 3`, and the
// three get three places. The `+ 1` only puts C major's in order from the left: F, C, G, and Dm,
// Am, Em.
fn place_of(chord: Chord) -> Int {
  match chord.quality {
    :major => (chord.root + 1) % 3
    :minor => 3 + (chord.root + 1) % 3
    :diminished => 6
  }
}

// A minor key's V has the same shape as its VII, so it's set in the pot's handle.
pub proof fn no_shard_hides_another(a: Role, b: Role) {
  require a.key == b.key and a.chord().triad() != b.chord().triad()
  claim place_of(a.chord()) != place_of(b.chord()) or is_in_handle(a) != is_in_handle(b)
}

fn is_in_handle(role: Role) -> Bool { role.is_raised }

spec fn is_replaced(key: Key, recent: [Chord], at: Int) -> Bool {
  any later in at + 1..recent.size {
    has_all_notes(key, recent[later]) and recent[later].triad() == recent[at].triad()
  }
}

// The shards on a key's pot. A triad and its seventh share a piece, which shows the newer.
pub fn assemble(key: Key, recent: [Chord]) -> List<Role> {
  // Nothing joins a pot unless it was played, and all its notes belong to the key.
  claim every role in result {
    role.key == key and has_all_notes(key, role.chord()) and recent.has(role.chord())
  }

  // A recent chord is on each pot that it belongs to, unless a newer one there has the same triad.
  claim every i, chord in recent {
    if key.role_of(chord) is some(role) and not is_replaced(key, recent, i) { result.has(role) }
  }

  // No piece has two shards, so a pot with as many shards as pieces is whole.
  claim every later in 0..result.size {
    every earlier in 0..later {
      result[earlier].chord().triad() != result[later].chord().triad()
    }
  }

  var shards = List<Role>()
  for chord in recent {
    role = key.role_of(chord) else continue
    match shards.find_where(it => it.chord().triad() == chord.triad()) {
      some(at) => shards[at] = role
      none => shards.push(role)
    }
  }

  shards
}

const top = -56
const bottom = 56

// The pot's radius at every eighth unit from the top.
const radii = [
  29.0, 22.0, 22.5, 33.0, 43.5, 49.5, 52.0, 52.0, 50.0, 46.5, 41.5, 35.0, 27.5, 21.0, 25.0,
]

// A Catmull-Rom curve through the radii.
fn radius_at(y: Int) -> F64 {
  i = (y - top) / 8
  t = F64((y - top) % 8) / 8.0
  last = radii.size - 1
  (a, b, c, d) = (radii[max(i - 1, 0)], radii[i], radii[min(i + 1, last)], radii[min(i + 2, last)])
  b + 0.5 * t * (c - a + t * (2.0 * a - 5.0 * b + 4.0 * c - d + t * (3.0 * (b - c) + d - a)))
}

// Both walls run downward.
fn right_wall(from: Int, to: Int) -> List<Point> {
  var points = List<Point>()
  for y in from..=to by 2 { points.push(Point { x: radius_at(y), y: F64(y) }) }
  points
}

fn left_wall(from: Int, to: Int) -> List<Point> {
  right_wall(from, to).map(point => Point { ..point, x: -point.x })
}

fn crack(corners: [(Int, Int)]) -> List<Point> {
  corners.map(((x, y)) => Point { x: F64(x), y: F64(y) })
}

fn closed_path(points: [Point]) -> Text { "M{points.map(point => point.text()).join("L")}Z" }

// `center` is where a shard's name is painted.
pub data Shape { outline: Text, center: Point }

fn shape(x: F64, y: F64, edge: [Point]) -> Shape {
  Shape { outline: closed_path(edge), center: Point { x, y } }
}

// Each crack runs to the right or down, and is an edge of the two shards that it parts.
fn break_pot() -> List<Shape> {
  neck_left = crack([(-24, -29), (-19, -31), (-14, -26)])
  neck_middle = crack([(-14, -26), (-5, -29), (3, -24), (16, -31)])
  neck_right = crack([(16, -31), (23, -28), (28, -32)])
  upper_left = crack([(-14, -26), (-20, -15), (-16, -7), (-20, 5)])
  upper_right = crack([(16, -31), (20, -19), (15, -9), (20, -1), (17, 9)])
  waist_left = crack([(-41, 5), (-31, 10), (-20, 5)])
  waist_inner_left = crack([(-20, 5), (-11, 7), (-1, 14)])
  waist_inner_right = crack([(-1, 14), (7, 8), (17, 9)])
  waist_right = crack([(17, 9), (29, 4), (38, 9)])
  lower = crack([(-1, 14), (3, 21), (-1, 29)])
  foot_left = crack([(-19, 34), (-11, 35), (-1, 29)])
  foot_right = crack([(-1, 29), (9, 34), (17, 32)])

  [
    shape(
      -34.0,
      -10.0,
      neck_left + upper_left + waist_left.reversed() + left_wall(-34, 8).reversed(),
    ),
    shape(
      0.0,
      -9.0,
      neck_middle + upper_right + (upper_left + waist_inner_left + waist_inner_right).reversed(),
    ),
    shape(34.0, -11.0, neck_right + right_wall(-32, 6) + (upper_right + waist_right).reversed()),
    shape(
      -22.0,
      21.0,
      waist_left + waist_inner_left + lower + (left_wall(8, 38) + foot_left).reversed(),
    ),
    shape(
      0.0,
      44.0,
      foot_left + foot_right + right_wall(38, bottom) + left_wall(38, bottom).reversed(),
    ),
    shape(
      23.0,
      20.0,
      waist_inner_right + waist_right + right_wall(6, 38) + (lower + foot_right).reversed(),
    ),
    shape(
      0.0,
      -42.0,
      left_wall(top, -34) + neck_left + neck_middle + neck_right + right_wall(top, -32).reversed(),
    ),
  ]
}

const shapes = break_pot()

pub const silhouette = closed_path(right_wall(top, bottom) + left_wall(top, bottom).reversed())
pub const cracks = shapes.map(it => it.outline).join("")

pub fn shape_of(chord: Chord) -> Shape { shapes[place_of(chord)] }

// A seventh's mark goes above its name, except in the neck, where the pot's mouth would hide it.
pub fn mark_of(chord: Chord) -> Point {
  center = shape_of(chord).center
  Point { ..center, y: center.y + if chord.quality == :diminished { 9.5 } else { -10.0 } }
}

// Where the middle of each shoulder's shard goes when it's in the handle, clear of the wall.
const handle_centers = [
  Point { x: 54.0, y: -47.0 },
  Point { x: 52.0, y: -47.0 },
  Point { x: 52.0, y: -47.0 },
]

const handle_scale = 0.85

// The SVG transform that takes a shard to its piece of a pot. Most need none.
pub fn setting(role: Role) -> Text? {
  if not is_in_handle(role) { return none }
  (from, to) = (shape_of(role.chord()).center, handle_centers[place_of(role.chord())])
  "translate({to.text()}) scale({handle_scale}) translate({-from.x} {-from.y})"
}

// The hour in the middle of those whose keys a chord fits.
pub fn hour_of(chord: Chord) -> Hour {
  fifths_above_tonic = match chord.quality {
    :major => 0
    :minor => 3
    :diminished => 5
  }

  (chord.root * 7 + 12 - fifths_above_tonic) % 12
}

// A color, in OKLCH.
pub data Glaze { lightness: F64, chroma: F64, hue: Int }

// The hues go round with the circle of fifths, so that near keys are alike in color.
pub fn hue_at(hour: Hour) -> Int { (52 + 30 * hour) % 360 }

pub fn glaze(chord: Chord) -> Glaze {
  hue = hue_at(hour_of(chord))
  match chord.quality {
    :major => Glaze { lightness: 0.75, chroma: 0.095, hue }
    :minor => Glaze { lightness: 0.67, chroma: 0.1, hue }
    :diminished => Glaze { lightness: 0.72, chroma: 0.04, hue }
  }
}
