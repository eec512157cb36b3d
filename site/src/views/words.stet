// How the page puts times into words.
import ../rules/events { Event }
import ../rules/matching { Ending }
import ../rules/meter { beats_per_bar, ms_per_tick }
import ../rules/score
import ../rules/take { Take }

// Musicians count bars and beats from 1.
pub fn beat_name(beat: Int) -> Text {
  "bar {beat / beats_per_bar + 1}, beat {beat % beats_per_bar + 1}"
}

// To the nearest hundredth of a second, with halves rounded up.
pub fn seconds(ms: Int) -> Text {
  hundredths = (ms + 5) / 10
  "{hundredths / 100}.{(hundredths % 100).zero_pad(2)} s"
}

pub fn duration(ticks: Int) -> Text { seconds(ticks * ms_per_tick) }

pub fn verdict(ending: Ending) -> Text {
  lateness = score.lateness_ms(ending) else return "No beat left"
  if lateness.abs() <= score.on_beat_ms { return "On the beat!" }
  "{seconds(lateness.abs())} {if lateness < 0 { "early" } else { "late" }}"
}

pub fn event_line(run: Take, event: Event) -> Text {
  told = match event.incident {
    :landing(coin) => "{name_of(run, coin)} lands at {run.tosses[coin].spin} rpm"
    :knock(first, second) if run.endings[first] < event.tick =>
      "{name_of(run, second)} knocks the fallen {name_of(run, first)}"
    :knock(first, second) if run.endings[second] < event.tick =>
      "{name_of(run, first)} knocks the fallen {name_of(run, second)}"
    :knock(first, second) => "{name_of(run, first)} and {name_of(run, second)} knock"
    :ending(coin, alone) => "{name_of(run, coin)} falls, {against_alone(event.tick - alone)}"
  }

  "{duration(event.tick)}: {told}"
}

fn name_of(run: Take, coin: Int) -> Str { run.tosses[coin].kind.label }

fn against_alone(ticks_later: Int) -> Text {
  if ticks_later == 0 { return "just as it would alone" }
  "{duration(ticks_later.abs())} {if ticks_later < 0 { "sooner" } else { "later" }} than alone"
}

expect verdict(Ending { coin: 0, tick: 890, beat: 6 }) == "On the beat!"
expect verdict(Ending { coin: 0, tick: 889, beat: 6 }) == "0.06 s early"
expect verdict(Ending { coin: 0, tick: 1100, beat: 6 }) == "1.00 s late"
expect beat_name(0) == "bar 1, beat 1" and beat_name(11) == "bar 4, beat 3"
expect seconds(55) == "0.06 s" and seconds(1995) == "2.00 s" and duration(750) == "3.75 s"
