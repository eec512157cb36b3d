// A way to play each piece perfectly, which the page can perform for a player who's stuck.
import ./meter { Beat, tick_of }
import ./mint { Kind }
import ./pieces { Piece }
import ./toss { Spin, Spot, Toss, Turning }

fn coin(kind: Kind, spin: Spin, x: Int, y: Int, turning: Turning, cue: Beat) -> Toss {
  Toss { kind, spin, spot: Spot { x, y }, turning, landing: tick_of(cue) }
}

pub fn solution(piece: Piece) -> List<Toss> {
  match piece {
    :first_spin => [coin(:kreuzer, 810, -22, 46, :clockwise, 0)]
    :partners => [
      coin(:kreuzer, 885, -36, -64, :counter, 0),
      coin(:ducat, 845, -25, 77, :clockwise, 2),
    ]
    :oom_pah_pah => [
      coin(:kreuzer, 950, -8, 49, :clockwise, 2),
      coin(:groschen, 765, 48, -39, :clockwise, 2),
      coin(:florin, 815, -35, -57, :clockwise, 1),
    ]
    :cutting_in => [
      coin(:florin, 320, -58, 0, :counter, 0),
      coin(:thaler, 755, 23, 47, :clockwise, 0),
    ]
    :hemiola => [
      coin(:heller, 915, -63, -43, :counter, 0),
      coin(:ducat, 935, 59, 9, :counter, 0),
      coin(:groschen, 745, 21, -60, :counter, 2),
      coin(:florin, 820, -52, 76, :counter, 2),
    ]
    :long_goodbye => [
      coin(:kreuzer, 760, 17, 78, :clockwise, 0),
      coin(:groschen, 985, 58, -67, :clockwise, 2),
      coin(:thaler, 890, -70, -46, :clockwise, 2),
    ]
    :crowded_floor => [
      coin(:heller, 895, -23, 85, :counter, 0),
      coin(:kreuzer, 905, -78, 2, :clockwise, 3),
      coin(:ducat, 955, 66, -63, :clockwise, 5),
      coin(:florin, 700, 58, 11, :clockwise, 7),
      coin(:thaler, 650, -18, -64, :clockwise, 7),
    ]
    :grand_waltz => [
      coin(:heller, 870, -42, 90, :clockwise, 0),
      coin(:kreuzer, 620, 21, -83, :clockwise, 4),
      coin(:ducat, 505, -54, -50, :counter, 8),
      coin(:groschen, 630, 44, -9, :clockwise, 11),
      coin(:florin, 655, -74, 5, :clockwise, 11),
      coin(:thaler, 605, 32, 38, :counter, 11),
    ]
    :encore => [
      coin(:heller, 775, 57, -34, :clockwise, 1),
      coin(:kreuzer, 760, 64, 48, :clockwise, 3),
      coin(:ducat, 535, -46, -25, :clockwise, 7),
      coin(:groschen, 515, 12, -76, :counter, 10),
      coin(:florin, 795, -58, 26, :clockwise, 10),
      coin(:thaler, 390, -27, 98, :clockwise, 16),
    ]
  }
}
