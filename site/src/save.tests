import test_tabs { open_tab }
import ./helpers { QuietSpeaker, listed, play }
import ./synth { Speaker }

with test_tabs, Speaker = QuietSpeaker {}

// The tonic of a major key, as the pages before `has_flats` saved it.
fn earlier_bar(hour: Int) -> Text {
  key = `{"hour":HOUR,"mode":"major"}`.replace("HOUR", "{hour}")
  role = `{"key":KEY,"degree":0}`.replace("KEY", key)
  `{"role":ROLE,"bench":{"home":KEY,"neighbor":{"hour":0,"mode":"major"},"held":ROLE}}`
    .replace("ROLE", role)
    .replace("KEY", key)
}

test "an earlier page's song opens as that page wrote it, and stays so" {
  (spelling, headings) = each(
    (`{"has_c_flat":false,"has_g_flat":false,"has_d_flat":true}`, "B major, F♯ major, D♭ major"),
    (`{"has_c_flat":true,"has_g_flat":true,"has_d_flat":false}`, "C♭ major, G♭ major, C♯ major"),
  )
  bars = [5, 6, 7].map(earlier_bar).join(",")
  tab = open_tab("/")
  tab.store(
    each(:unsent, :local),
    "song",
    `{"bars":[` + bars + `],"spelling":` + spelling + "}",
    is_heard: false,
  )
  tab.reload()
  expect listed(tab, ".song h2") == headings

  for key in ["C♭ major", "F♯ major", "C♯ major", "C major"] { tab.type("Playing in", key) }
  play(tab, "C")
  tab.reload()
  expect listed(tab, ".song h2") == "{headings}, C major"
}
