import ./house
import ./pieces { Piece }
import ./take { Take }

// Its coins are cued for beats 2, 2 and 1, and its deadline is beat 3.
fn three_coins() -> Hand {
  Hand(Plan.for_piece(:oom_pah_pah, house.solution(:oom_pah_pah)))
}

fn landings(hand: Hand) -> List<Int> { hand.tosses.map(toss => Int(toss.landing)) }

test "coins go in the order of their cues, and those that share one go together" {
  var hand = three_coins()
  expect hand.next_cue(0) == 150 and hand.let_go(160)
  expect landings(hand) == [450, 450, 160]
  expect hand.next_cue(160) == 300 and hand.let_go(290)
  expect landings(hand) == [290, 290, 160]
  expect hand.next_cue(300) is none and not hand.let_go(300)
}

test "a press does nothing early in the count, or once the coins have slipped" {
  var hand = three_coins()
  expect not hand.let_go(-61) and not hand.let_go(450)
  expect hand.let_go(-60) and landings(hand) == [450, 450, 0]
}

test "letting go doesn't change what the coins have already done" {
  var hand = three_coins()
  _ = hand.let_go(10)
  before = Take(hand.tosses)
  _ = hand.let_go(400)
  after = Take(hand.tosses)
  for tick in 0..=400 { expect after.frames[tick][2] == before.frames[tick][2] }
}

type Gaps = List<u8> where it.size <= 6

test "no press changes what any coin has done, or any knock so far" (piece: Piece, gaps: Gaps) {
  var hand = Hand(Plan.for_piece(piece, house.solution(piece))), now = 0
  var before = Take(hand.tosses)
  for gap in gaps {
    now += gap
    _ = hand.let_go(now)
    after = Take(hand.tosses)
    for tick in 0..=now { expect motion(after, tick) == motion(before, tick) }
    expect after.knocks.filter(knock => knock.tick <= now)
      == before.knocks.filter(knock => knock.tick <= now)
    before = after
  }
}

// This leaves out how long each held coin has to wait, which nobody sees or hears.
fn motion(run: Take, tick: Int) -> List<(Int, Int, Int, Int)> {
  run.coins_at(tick).map(coin => (coin.position.x, coin.position.y, coin.wobble, coin.phase))
}
