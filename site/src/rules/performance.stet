// A take, judged against the beats that it was aiming for.
import ./matching { Ending, match_endings }
import ./meter { Beat, beats_per_bar, tick_of }
import ./mint { Kind }
import ./pieces { Piece }
import ./score { Points }
import ./take { Take }
import ./toss { Toss }

pub type Performance {
  pub readonly piece: Piece,
  pub readonly targets: List<Beat>,
  pub readonly run: Take,
  pub readonly endings: List<Ending>,
}
  claim @endings == match_endings(@run.endings, @targets)
  claim is_permutation(@endings.map(ending => ending.coin), range_list(0, @run.endings.size))

pub fn Performance.new(piece: Piece, take targets: List<Beat>, tosses: [Toss]) -> Performance {
  claim result.piece == piece and result.targets == old targets and result.run.tosses == tosses

  run = Take(tosses.list())
  Performance { piece, endings: match_endings(run.endings, targets), targets, run }
}

pub fn Performance.points(self) -> Points { score.total(@endings, @targets.size) }

pub fn Performance.place_of(self, kind: Kind) -> Size? {
  @run.tosses.find_where(toss => toss.kind == kind)
}

// A coin's ending, once it has been heard.
pub fn Performance.ending_by(self, coin: Int, tick: Int) -> Ending? {
  claim (result is not none) == (0 <= coin < @run.endings.size and @run.endings[coin] <= tick)
  claim if result is some(ending) {
    @endings.has(ending) and ending.coin == coin and ending.tick == @run.endings[coin]
  }

  prove if 0 <= coin < @run.endings.size {
    range_list(0, @run.endings.size)[coin] == coin and @endings.map(ending => ending.coin).has(coin)
  }

  @endings.first_where(ending => ending.coin == coin and ending.tick <= tick)
}

// The ending that has claimed a beat by this tick.
pub fn Performance.claim_on(self, beat: Beat, tick: Int) -> Ending? {
  claim every ending in @endings {
    (result == some(ending)) == (ending.beat == some(beat) and ending.tick <= tick)
  }

  @endings.first_where(ending => ending.beat == some(beat) and ending.tick <= tick)
}

// The band plays on until every target has passed and every coin is down, and ends on a downbeat.
pub fn Performance.final_beat(self) -> Int {
  // The take isn't over, and its sound cut off, while a coin or a bell is still to come.
  claim every ending in @run.endings { ending <= 150 * result }
  claim every beat in @targets { beat < result }

  after_targets = (@targets.max() else 0) + 1
  after_coins = @run.last_tick().ceil_div(tick_of(1))
  max(after_targets, after_coins).round_up(beats_per_bar)
}
