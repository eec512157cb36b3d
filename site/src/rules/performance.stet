// A take, judged against the beats that it was aiming for.
import ./matching { Ending, match_endings }
import ./meter { Beat, beats_per_bar, tick_of }
import ./mint { Kind }
import ./pieces { Piece }
import ./score { Points }
import ./take { Take }
import ./toss { Toss }

pub type Performance {
  pub readonly piece: Piece,
  pub readonly targets: List<Beat>,
  pub readonly run: Take,
  pub readonly endings: List<Ending>,
}
  claim @endings == match_endings(@run.endings, @targets)

pub fn Performance.new(piece: Piece, take targets: List<Beat>, tosses: [Toss]) -> Performance {
  run = Take(tosses.list())
  Performance { piece, endings: match_endings(run.endings, targets), targets, run }
}

pub fn Performance.points(self) -> Points { score.total(@endings, @targets.size) }

pub fn Performance.place_of(self, kind: Kind) -> Size? {
  @run.tosses.find_where(toss => toss.kind == kind)
}

// A coin's ending, once it has been heard.
pub fn Performance.ending_by(self, coin: Int, tick: Int) -> Ending? {
  @endings.first_where(ending => ending.coin == coin and ending.tick <= tick)
}

// The ending that has claimed a beat by this tick.
pub fn Performance.claim_on(self, beat: Beat, tick: Int) -> Ending? {
  @endings.first_where(ending => ending.beat == some(beat) and ending.tick <= tick)
}

// The band plays on until every target has passed and every coin is down, and ends on a downbeat.
pub fn Performance.final_beat(self) -> Int {
  after_targets = (@targets.max() else 0) + 1
  after_coins = @run.last_tick().ceil_div(tick_of(1))
  max(after_targets, after_coins).round_up(beats_per_bar)
}
