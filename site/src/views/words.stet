// How the page puts times into words.
import ../rules/matching { Ending }
import ../rules/meter { beats_per_bar, ms_per_tick }
import ../rules/score

// Musicians count bars and beats from 1.
pub fn beat_name(beat: Int) -> Text {
  "bar {beat / beats_per_bar + 1}, beat {beat % beats_per_bar + 1}"
}

// To the nearest hundredth of a second, with halves rounded up.
pub fn seconds(ms: Int) -> Text {
  hundredths = (ms + 5) / 10
  "{hundredths / 100}.{(hundredths % 100).zero_pad(2)} s"
}

pub fn duration(ticks: Int) -> Text { seconds(ticks * ms_per_tick) }

pub fn verdict(ending: Ending) -> Text {
  lateness = score.lateness_ms(ending) else return "No beat left"
  if lateness.abs() <= score.on_beat_ms { return "On the beat!" }
  "{seconds(lateness.abs())} {if lateness < 0 { "early" } else { "late" }}"
}

expect verdict(Ending { coin: 0, tick: 890, beat: 6 }) == "On the beat!"
expect verdict(Ending { coin: 0, tick: 889, beat: 6 }) == "0.06 s early"
expect verdict(Ending { coin: 0, tick: 1100, beat: 6 }) == "1.00 s late"
expect beat_name(0) == "bar 1, beat 1" and beat_name(11) == "bar 4, beat 3"
expect seconds(55) == "0.06 s" and seconds(1995) == "2.00 s" and duration(750) == "3.75 s"
