import test_tabs { BoundingBox, BrowserTab, css, open_tab }
import ./harmony { Mode }
import ./helpers { QuietSpeaker, listed, play, shards_on }
import ./route
import ./spelling { WrittenKey }
import ./synth { Speaker }

with test_tabs, Speaker = QuietSpeaker {}

test "every key starts as an empty pot" {
  tab = open_tab("/")
  expect listed(tab, ".wheel .major .name").replace(" major", "")
    == "C, G, D, A, E, B, F♯, D♭, A♭, E♭, B♭, F"
  expect listed(tab, ".wheel .minor .name").replace(" minor", "")
    == "A, E, B, F♯, C♯, G♯, D♯, B♭, F, C, G, D"
  expect tab.count(css(".placed")) == 0
}

test "chords assemble on the pots that they belong to, and on no others" {
  tab = open_tab("/")
  play(tab, "C F G Am")
  expect shards_on(tab, "C major") == "C F G Am"
  expect shards_on(tab, "E minor") == "C G Am"
  expect shards_on(tab, "D major") == "G"
  expect shards_on(tab, "B♭ major") == "F"
  expect shards_on(tab, "A major") == ""
  expect tab.count(css(".wheel .placed")) == 27
}

test "each pot that the last chord fits shows its role there" {
  tab = open_tab("/")
  play(tab, "Em")
  expect listed(tab, ".wheel .key:has(.numeral) .name")
    == "C major, G major, D major, A minor, E minor, B minor"
  expect listed(tab, ".wheel .numeral") == "iii, vi, ii, v, i, iv"
}

test "the pivot tags follow the chosen name of the key that they leave" {
  (key, tags) = each(("F♯ major", "A♯m, Cm"), ("G♭ major", "B♭m, Cm"))
  tab = open_tab("/")
  tab.type("Playing in", key)
  tab.click("Go to B♭ major")
  expect listed(tab, ".wheel .pivot") == tags
}

// Where something stands on the wheel, in the coordinates that the threads and legs are drawn in.
fn place_of(tab: BrowserTab, target: Str) -> Text {
  style = tab.attribute(target, "style") else panic("it has no style")
  ["left:", "top:"]
    .map(side => {
      number = style.cut_text(side).1?.cut('%').0.trim().to_float() else panic("it has no {side}")
      ((number - 50.0) * 6.8).to_fixed(1)
    })
    .join(" ")
}

fn path_of(tab: BrowserTab, kind: Str, index: Int) -> Text {
  tab.attribute(css("{kind}:nth-of-type({index + 1})"), "d") else panic("it has no path")
}

test "the pots stand round the clock, and a thread runs to each one that the chord fits" {
  set_time_limit(120s)
  tab = open_tab("/")
  expect place_of(tab, "Go to C major") == "0.0 -286.0"
  expect place_of(tab, "Go to B minor") == "150.7 -87.0"
  play(tab, "Em")
  for i, key in ["C major", "G major", "D major", "A minor", "E minor", "B minor"] {
    expect path_of(tab, ".thread", i) == "M0 0L{place_of(tab, "Go to {key}")}"
  }
}

test "each leg of a route joins its two pots, with its tag half an hour along" {
  set_time_limit(120s)
  tab = open_tab("/")
  tab.click("Go to E major")
  stops = ["C major", "D major", "E major"].map(key => place_of(tab, "Go to {key}"))
  for i in 0..2 {
    leg = path_of(tab, ".leg", i)
    expect leg.starts_with("M{stops[i]}L") and leg.ends_with("L{stops[i + 1]}")
  }

  expect place_of(tab, css(".pivot", text: "Em")) == "59.0 -220.2"
  expect place_of(tab, css(".pivot", text: "F♯m")) == "220.2 -59.0"
}

test "on a phone, G minor's numeral leaves D minor's name to be read" {
  set_time_limit(120s)
  tab = open_tab("/")
  tab.resize(390, 800)
  tab.type("Playing in", "F major")
  play(tab, "F")
  numeral_box = tab.bounding_box(css(".wheel .numeral", text: "VII"))
  expect not numeral_box.overlaps(tab.bounding_box(css(".wheel .name", text: "D minor")))
}

// These are measured from the wheel's corner, since the page may scroll between readings.
fn boxes_on_wheel(tab: BrowserTab, selector: Str) -> List<BoundingBox> {
  boxes = tab.bounding_boxes(css(".wheel, .wheel {selector}"))
  boxes[1..].map(it => BoundingBox { ..it, x: it.x - boxes[0].x, y: it.y - boxes[0].y })
}

test "no numeral that a pot can have covers any name that a pot can have" {
  set_time_limit(240s)
  tab = open_tab("/")
  (width, height) = each((320, 640), (390, 800), (1000, 600), (1280, 800), (1920, 1200))
  has_seventh = each(false, true)
  tab.resize(width, height)

  // A name is widest while she's in its key. Each key's I, ii and vii° make up all 36 triads, and
  // the sevenths on those and on V make up all 48.
  var names = List<(Text, BoundingBox)>(), numerals = List<BoundingBox>()
  for mode in Mode.all {
    for signature in -7..=7 {
      key = WrittenKey { signature, mode }.name()
      tab.type("Playing in", key)
      names.push((key, boxes_on_wheel(tab, ".home .name")[0]))
      if mode == :minor or signature > 4 { continue }
      helpers.set_sevenths(tab, has_seventh)
      for digit in (if has_seventh { "1 2 5 7" } else { "1 2 7" }).words() {
        tab.press(digit)
        numerals += boxes_on_wheel(tab, ".numeral")
      }
    }
  }

  expect numerals.size == 12 * if has_seventh { 4 + 6 + 3 + 2 } else { 7 + 6 + 2 }
  covered = names.filter(((_, box)) => numerals.any(it => it.overlaps(box)))
  expect covered.map(((key, _)) => key) == []
}

test "the tag between a key and its relative leaves every name to be read" {
  set_time_limit(120s)
  tab = open_tab("/")
  tab.resize(each(320, 390, 1280), 720)
  for (from, to) in [("G major", "E minor"), ("E major", "C♯ minor")] {
    tab.type("Playing in", from)
    tab.type("Heading for", to)
    [tag] = boxes_on_wheel(tab, ".pivot") else panic("the route has one leg")
    expect not boxes_on_wheel(tab, ".name").any(name => name.overlaps(tag))
  }
}

fn tag_box(from: Key, to: Key, tag: BoundingBox, wheel_width: F64) -> BoundingBox {
  at = tag_place(from, to)
  BoundingBox {
    ..tag,
    x: percent(at.x) * wheel_width / 100.0 - tag.width / 2.0,
    y: percent(at.y) * wheel_width / 100.0 - tag.height / 2.0,
  }
}

fn one_change_from(key: Key) -> List<Key> {
  all_keys.filter(other => route.fewest_changes(key, other) == 1)
}

// At 305, the page is as narrow as a window of 320 with a scroll bar leaves it.
test "on no leg of any route does the widest tag cover a name, or the other leg's tag" {
  set_time_limit(240s)
  tab = open_tab("/")
  (width, height) = each((305, 640), (390, 800), (1000, 600), (1280, 720), (1920, 1200))
  tab.resize(width, height)
  wheel_width = tab.bounding_box(css(".wheel")).width

  // A name is widest while she's in its key, and a tag when it's a minor chord with a sign.
  var names = List<(Text, BoundingBox)>(), tags = List<BoundingBox>()
  for mode in Mode.all {
    for signature in -7..=7 {
      key = WrittenKey { signature, mode }
      tab.type("Playing in", key.name())
      names.push((key.name(), boxes_on_wheel(tab, ".home .name")[0]))
      if mode == :minor or signature.abs() < 4 { continue }
      next = key.key().turned(1)
      tab.click(css(".wheel .key:nth-of-type({next.hour + 1})"))
      [drawn] = boxes_on_wheel(tab, ".pivot") else panic("the route has one leg")
      placed = tag_box(key.key(), next, drawn, wheel_width)
      expect (drawn.x - placed.x).abs() < 0.5 and (drawn.y - placed.y).abs() < 0.5
      tags.push(drawn)
    }
  }

  widest = tags.max_by(it => it.width) else panic("there were tags")
  for from in all_keys {
    for stop in one_change_from(from) {
      first = tag_box(from, stop, widest, wheel_width)
      expect names.filter(((_, box)) => box.overlaps(first)).map(((name, _)) => name) == []
      for to in one_change_from(stop) {
        if route.fewest_changes(from, to) < 2 { continue }
        expect not first.overlaps(tag_box(stop, to, widest, wheel_width))
      }
    }
  }
}
