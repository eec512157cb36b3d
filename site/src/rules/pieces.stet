// The evening's program.
import json { Json }
import ./meter { Beat }
import ./mint { Kind }

pub table Piece | title: Str         | bars: Int | last_cue: Beat {
  first_spin    | "First Spin"       | 4         | 0
  partners      | "Partners"         | 5         | 2
  oom_pah_pah   | "Oom-Pah-Pah"      | 5         | 2
  cutting_in    | "Cutting In"       | 5         | 2
  hemiola       | "Hemiola"          | 6         | 3
  long_goodbye  | "The Long Goodbye" | 7         | 2
  crowded_floor | "A Crowded Floor"  | 7         | 8
  grand_waltz   | "Grand Waltz"      | 8         | 11
  encore        | "Encore"           | 8         | 17
}

pub Piece is Json

// The beats on which a coin should fall silent. In the encore, the player can change them.
pub table targets(piece: Piece) -> List<Beat> {
  :first_spin    => [6]
  :partners      => [6, 9]
  :oom_pah_pah   => [9, 10, 11]
  :cutting_in    => [3, 9]
  :hemiola       => [6, 8, 10, 12]
  :long_goodbye  => [6, 12, 15]
  :crowded_floor => [6, 9, 12, 14, 15]
  :grand_waltz   => [6, 9, 12, 16, 17, 18]
  :encore        => [6, 9, 12, 15, 18, 21]
}

// The coins that the player can choose from.
pub table purse(piece: Piece) -> List<Kind> {
  :first_spin                               => [:kreuzer, :ducat, :florin]
  :partners                                 => [:heller, :kreuzer, :ducat, :groschen]
  :oom_pah_pah                              => [:kreuzer, :ducat, :groschen, :florin]
  :cutting_in                               => [:florin, :thaler]
  :hemiola                                  => [:heller, :kreuzer, :ducat, :groschen, :florin]
  :long_goodbye                             => [:heller, :kreuzer, :groschen, :thaler]
  :crowded_floor or :grand_waltz or :encore => Kind.all.list()
}

pub table hint(piece: Piece) -> Str {
  :first_spin    => "One coin, one beat. Release it and listen, then change its spin until it falls silent with the bell."
  :partners      => "Two coins now. Both will drift toward the middle, so give them room."
  :oom_pah_pah   => "Three endings in a row. A coin that's released later can do with less spin."
  :cutting_in    => "Both coins spin too long for the first beat. Land them close, and let one knock the other down."
  :hemiola       => "Four endings, two beats apart, against a waltz in three. Coins that turn the same way chase each other round."
  :long_goodbye  => "The head is tight by the hoop, where a coin lasts longest. Fallen coins stay where they lie."
  :crowded_floor => "Five coins won't fit without a bump or two. Settle the early endings first."
  :grand_waltz   => "The whole purse at once. Good luck, maestro."
  :encore        => "Write your own. Click along the top of the score to hang up to six bells, or take them down."
}

pub fn Piece.beats(self) -> Int { @bars * meter.beats_per_bar }

pub fn Piece.next(self) -> Piece? { Piece.all.get(Int(self) + 1) }
