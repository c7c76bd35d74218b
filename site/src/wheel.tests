import test_tabs { BoundingBox, BrowserTab, css, open_tab }
import ./harmony { Chord }
import ./helpers { QuietSpeaker, all_written_keys, listed, play, shards_on }
import ./route
import ./synth { Speaker }

with test_tabs, Speaker = QuietSpeaker {}

test "every key starts as an empty pot" {
  tab = open_tab("/")
  expect listed(tab, ".wheel .major .name").replace(" major", "")
    == "C, G, D, A, E, B, F♯, D♭, A♭, E♭, B♭, F"
  expect listed(tab, ".wheel .minor .name").replace(" minor", "")
    == "A, E, B, F♯, C♯, G♯, D♯, B♭, F, C, G, D"
  expect tab.count(css(".placed")) == 0
}

test "chords assemble on the pots that they belong to, and on no others" {
  tab = open_tab("/")
  play(tab, "C F G Am")
  expect shards_on(tab, "C major") == "C F G Am"
  expect shards_on(tab, "E minor") == "C G Am"
  expect shards_on(tab, "D major") == "G"
  expect shards_on(tab, "B♭ major") == "F"
  expect shards_on(tab, "A major") == ""
  expect tab.count(css(".wheel .placed")) == 27
}

test "each pot that the last chord fits shows its role there" {
  tab = open_tab("/")
  play(tab, "Em")
  expect listed(tab, ".wheel .key:has(.numeral) .name")
    == "C major, G major, D major, A minor, E minor, B minor"
  expect listed(tab, ".wheel .numeral") == "iii, vi, ii, v, i, iv"
}

test "the pivot tags follow the chosen name of the key that they leave" {
  (key, tags) = each(("F♯ major", "A♯m, Cm"), ("G♭ major", "B♭m, Cm"))
  tab = open_tab("/")
  tab.type("Playing in", key)
  tab.click("Go to B♭ major")
  expect listed(tab, ".wheel .pivot") == tags
}

// Where something stands on the wheel, in the coordinates that the threads and legs are drawn in.
fn place_of(tab: BrowserTab, target: Str) -> Text {
  style = tab.attribute(target, "style") else panic("it has no style")
  ["left:", "top:"]
    .map(side => {
      number = style.cut_text(side).1?.cut('%').0.trim().to_float() else panic("it has no {side}")
      ((number - 50.0) * 6.8).to_fixed(1)
    })
    .join(" ")
}

fn path_of(tab: BrowserTab, kind: Str, index: Int) -> Text {
  tab.attribute(css("{kind}:nth-of-type({index + 1})"), "d") else panic("it has no path")
}

test "the pots stand round the clock, and a thread runs to each one that the chord fits" {
  set_time_limit(120s)
  tab = open_tab("/")
  expect place_of(tab, "Go to C major") == "0.0 -286.0"
  expect place_of(tab, "Go to B minor") == "150.7 -87.0"
  play(tab, "Em")
  for i, key in ["C major", "G major", "D major", "A minor", "E minor", "B minor"] {
    expect path_of(tab, ".thread", i) == "M0 0L{place_of(tab, "Go to {key}")}"
  }
}

test "each leg of a route joins its two pots, with its tag on the way" {
  set_time_limit(120s)
  tab = open_tab("/")
  tab.click("Go to E major")
  stops = ["C major", "D major", "E major"].map(key => place_of(tab, "Go to {key}"))
  for i in 0..2 {
    leg = path_of(tab, ".leg", i)
    expect leg.starts_with("M{stops[i]}L") and leg.ends_with("L{stops[i + 1]}")
  }

  expect place_of(tab, css(".pivot", text: "Em")) == "57.0 -214.0"
  expect place_of(tab, css(".pivot", text: "F♯m")) == "216.0 72.0"
}

test "on a phone, G minor's numeral leaves D minor's name to be read" {
  set_time_limit(120s)
  tab = open_tab("/")
  tab.resize(390, 800)
  tab.type("Playing in", "F major")
  play(tab, "F")
  numeral_box = tab.bounding_box(css(".wheel .numeral", text: "VII"))
  expect not numeral_box.overlaps(tab.bounding_box(css(".wheel .name", text: "D minor")))
}

// These are measured from the wheel's corner, since the page may scroll between readings.
fn boxes_on_wheel(tab: BrowserTab, selector: Str) -> List<BoundingBox> {
  boxes = tab.bounding_boxes(css(".wheel, .wheel {selector}"))
  boxes[1..].map(it => BoundingBox { ..it, x: it.x - boxes[0].x, y: it.y - boxes[0].y })
}

test "no numeral that a pot can have covers any name that a pot can have" {
  set_time_limit(240s)
  tab = open_tab("/")
  (width, height) = each((320, 640), (390, 800), (1000, 600), (1280, 800), (1920, 1200))
  has_seventh = each(false, true)
  tab.resize(width, height)

  // A name is widest while she's in its key. Each key's I, ii and vii° make up all 36 triads, and
  // the sevenths on those and on V make up all 48.
  var names = List<(Text, BoundingBox)>(), numerals = List<BoundingBox>()
  for key in all_written_keys {
    tab.type("Playing in", key.name())
    names.push((key.name(), boxes_on_wheel(tab, ".home .name")[0]))
    if key.mode == :minor or key.signature > 4 { continue }
    helpers.set_sevenths(tab, has_seventh)
    for digit in (if has_seventh { "1 2 5 7" } else { "1 2 7" }).words() {
      tab.press(digit)
      numerals += boxes_on_wheel(tab, ".numeral")
    }
  }

  expect numerals.size == 12 * if has_seventh { 4 + 6 + 3 + 2 } else { 7 + 6 + 2 }
  covered = names.filter(((_, box)) => numerals.any(it => it.overlaps(box)))
  expect covered.map(((key, _)) => key) == []
}

test "the tag between a key and its relative leaves every name to be read" {
  set_time_limit(120s)
  tab = open_tab("/")
  tab.resize(each(320, 390, 1280), 720)
  for (from, to) in [("G major", "E minor"), ("E major", "C♯ minor")] {
    tab.type("Playing in", from)
    tab.type("Heading for", to)
    [tag] = boxes_on_wheel(tab, ".pivot") else panic("the route has one leg")
    expect not boxes_on_wheel(tab, ".name").any(name => name.overlaps(tag))
  }
}

fn tag_box(leg: Leg, tag: BoundingBox, wheel_width: F64) -> BoundingBox {
  BoundingBox {
    ..tag,
    x: percent(leg.tag.x) * wheel_width / 100.0 - tag.width / 2.0,
    y: percent(leg.tag.y) * wheel_width / 100.0 - tag.height / 2.0,
  }
}

// The legs of every route that's on offer, as one pivot after another is turned down.
fn all_routes() -> List<List<Leg>> {
  var routes = List<List<Leg>>()
  for from in all_keys {
    for to in all_keys {
      var turned_down = List<Chord>()
      loop {
        pivots = route.shortest(from, to, turned_down)
        first = pivots.first()?.from.chord() else break
        if turned_down.has(first) { break }
        routes.push(legs_of(pivots))
        turned_down.push(first)
      }
    }
  }

  routes
}

// Whether a point is clockwise of one end of a leg, and counterclockwise of the other.
fn spans(leg: Leg, at: Point) -> Bool {
  hours = hours_of(leg.pivot)
  [(leg.pivot.from.key, hours), (leg.pivot.to.key, -hours)].all(
    ((end, turn)) => (position(end).x * at.y - position(end).y * at.x) * F64(turn) > 0.0
  )
}

test "every tag is on its own leg, and not on the other" {
  set_time_limit(120s)
  for legs in all_routes() {
    for leg in legs {
      if hours_of(leg.pivot) == 0 {
        expect leg.path().contains("L{leg.tag.text()}L")
      } else {
        // No tag is less than 19 high, so the lane runs through it.
        radius = (leg.tag.x * leg.tag.x + leg.tag.y * leg.tag.y).sqrt()
        expect spans(leg, leg.tag) and (radius - lane_radius).abs() < 8.0
      }

      expect not legs.any(other => other != leg and spans(other, leg.tag))
    }
  }
}

// At 305, the page is as narrow as a window of 320 with a scroll bar leaves it.
test "on no leg of any route does the widest tag cover a name, or the other leg's tag" {
  set_time_limit(240s)
  tab = open_tab("/")
  (width, height) = each((305, 640), (390, 800), (1000, 600), (1280, 720), (1920, 1200))
  tab.resize(width, height)
  wheel_width = tab.bounding_box(css(".wheel")).width

  // A name is widest while she's in its key, and a tag when it's a minor chord with a sign.
  var names = List<(Text, BoundingBox)>(), tags = List<BoundingBox>()
  for key in all_written_keys {
    tab.type("Playing in", key.name())
    names.push((key.name(), boxes_on_wheel(tab, ".home .name")[0]))
    if key.mode == :minor or key.signature.abs() < 4 { continue }
    next = key.key().turned(1)
    tab.click(css(".wheel .key:nth-of-type({next.hour + 1})"))
    [drawn] = boxes_on_wheel(tab, ".pivot") else panic("the route has one leg")
    placed = tag_box(legs_of(route.shortest(key.key(), next))[0], drawn, wheel_width)
    expect (drawn.x - placed.x).abs() < 0.5 and (drawn.y - placed.y).abs() < 0.5
    tags.push(drawn)
  }

  widest = tags.max_by(it => it.width) else panic("there were tags")
  for legs in all_routes() {
    boxes = legs.map(leg => tag_box(leg, widest, wheel_width))
    covered = names.filter(((_, name)) => boxes.any(it => it.overlaps(name)))
    expect covered.map(((key, _)) => key) == []
    if boxes is [first, second] { expect not first.overlaps(second) }
  }
}
