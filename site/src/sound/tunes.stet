// The waltzes. A bar is written as its chord and then a note for each beat, where a dash holds the
// note before.
import ../rules/pieces { Piece }

table written(piece: Piece) -> Str {
  :first_spin    => "C E5 - G5 | G7 F5 D5 B4 | C C5 - - | C - - -"
  :partners      => "G B4 - D5 | C E5 G5 E5 | D7 A5 - F#5 | G G5 - - | G - - -"
  :oom_pah_pah   => "F A4 C5 F5 | Bb D5 - F5 | C7 E5 G5 Bb5 | F A5 F5 C6 | F - - -"
  :cutting_in    => "Am A4 C5 E5 | Dm F5 - D5 | E7 B4 E5 G#5 | Am A5 - - | Am - - -"
  :hemiola       => "Dm D5 F5 A5 | Gm Bb5 - G5 | Dm A5 - F5 | A7 - E5 - | Dm D5 - - | Dm - - -"
  :long_goodbye  => "Em B4 E5 G5 | Am A5 - E5 | D7 F#5 - A5 | G G5 F#5 E5 | B7 F#5 - D#5 | Em E5 - - | Em - - -"
  :crowded_floor => "C G4 C5 E5 | Am A5 - E5 | F F5 - A5 | Dm D5 F5 A5 | G7 G5 - B5 | C C6 - - | C - - -"
  :grand_waltz   => "D D5 F#5 A5 | Bm B5 - F#5 | G G5 - B5 | D A5 - F#5 | Em E5 G5 B5 | A7 A5 B5 C#6 | D D6 - - | D - - -"
  :encore        => "G D5 G5 B5 | Em B5 - G5 | C E5 G5 C6 | G B5 - G5 | Am A5 C6 A5 | Em G5 - E5 | D7 F#5 A5 D5 | G G5 - -"
}

// Pitches are MIDI's, in which 60 is middle C. A chord's are its root and then the others, from 0
// to 11.
pub data Bar { chord: List<Int>, melody: List<Int?> }

pub fn bars_of(piece: Piece) -> List<Bar> {
  written(piece).split('|').list().map(bar => read_bar(bar))
}

fn read_bar(text: Str) -> Bar {
  words = text.words().list()
  Bar { chord: read_chord(words[0]), melody: words[1..].map(word => read_note(word)) }
}

fn read_chord(name: Str) -> List<Int> {
  (root, quality) = read_letter(name)
  intervals: List<Int> = match quality {
    "" => [0, 4, 7]
    "m" => [0, 3, 7]
    "7" => [0, 4, 10]
    else => panic("a chord is major, minor or a seventh")
  }

  intervals.map(interval => (root + interval) % 12)
}

fn read_note(name: Str) -> Int? {
  if name == "-" { return none }
  (semitone, octave) = read_letter(name)
  semitone + 12 * (1 + (octave.to_int() else panic("a note ends with its octave")))
}

// Returns how many semitones above C the name begins, and the rest of the name.
fn read_letter(name: Str) -> (Int, Str) {
  natural = "C D EF G A B".find(name[0]) else panic("a name begins with a letter from A to G")
  if name[1..].strip_prefix("#") is some(rest) { return (natural + 1, rest) }
  if name[1..].strip_prefix("b") is some(rest) { return (natural - 1, rest) }
  (natural, name[1..])
}

expect read_bar("Bb D5 - F#4") == Bar { chord: [10, 2, 5], melody: [74, none, 66] }
expect read_chord("Am") == [9, 0, 4] and read_chord("G7") == [7, 11, 5]

test "each tune is as long as its piece, and in three" {
  for piece in Piece.all {
    expect bars_of(piece).size == piece.bars
    expect bars_of(piece).all(bar => bar.melody.size == 3)
  }
}
