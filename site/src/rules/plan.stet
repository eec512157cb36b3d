// The coins that the player has set up for a piece, and the beats that they're aimed at.
import ./meter { Beat, tick_of }
import ./mint { Kind }
import ./pieces { Piece }
import ./toss { Spot, Toss }

const usual_spin = 600

// A coin that's added lands on whichever of these is furthest from the others.
const roomy_spots = [
  Spot { x: -75, y: 10 },
  Spot { x: 75, y: -10 },
  Spot { x: 45, y: 65 },
  Spot { x: -45, y: -65 },
  Spot { x: -35, y: 70 },
  Spot { x: 35, y: -70 },
]

pub type Plan {
  pub readonly piece: Piece,
  pub readonly targets: List<Beat>,
  pub readonly tosses: List<Toss>,
}
  // There's only one of each coin, so its kind is also its name.
  claim has_no_twins(@tosses)
  claim every toss in @tosses { is_allowed(@piece, toss) }
  claim @piece == :encore or @targets == pieces.targets(@piece)

spec fn has_no_twins(tosses: [Toss]) -> Bool {
  every later in 0..tosses.size {
    every earlier in 0..later { tosses[earlier].kind != tosses[later].kind }
  }
}

fn is_allowed(piece: Piece, toss: Toss) -> Bool {
  pieces.purse(piece).has(toss.kind) and toss.landing <= tick_of(piece.last_cue)
}

// Tosses may come from storage, so this leaves out any that the piece doesn't allow.
pub fn Plan.for_piece(piece: Piece, tosses: [Toss]) -> Plan {
  // A plan that was saved comes back whole.
  claim result.piece == piece
  claim if has_no_twins(tosses) and every toss in tosses { is_allowed(piece, toss) } {
    result.tosses == tosses
  }

  var plan = Plan { piece, targets: pieces.targets(piece), tosses: [] }
  for toss in tosses { plan.put(toss) }
  plan
}

// The first piece begins with a coin on the drum, so that there's something to hear straight away.
pub fn Plan.opening(piece: Piece) -> Plan {
  first_coin = Toss { kind: :ducat, spin: 500, spot: roomy_spots[0] }
  Plan.for_piece(piece, if piece == :first_spin { [first_coin][..] } else { [] })
}

pub fn Plan.toss_of(self, kind: Kind) -> Toss? { @tosses.first_where(toss => toss.kind == kind) }

// Sets how a coin is tossed, and puts it on the drum if it isn't there yet.
pub fn Plan.put(edit self, toss: Toss) {
  claim if is_allowed(@piece, toss) { @tosses.has(toss) } else { identical(self, old self) }
  claim every other in old @tosses { other.kind == toss.kind or @tosses.has(other) }

  if not is_allowed(@piece, toss) { return }
  match @tosses.find_where(other => other.kind == toss.kind) {
    some(at) => @tosses[at] = toss
    none => @tosses.push(toss)
  }
}

pub fn Plan.add(edit self, kind: Kind) {
  claim every toss in old @tosses { @tosses.has(toss) }

  if @toss_of(kind) is none {
    @put(Toss { kind, spin: usual_spin, spot: @roomiest_spot() })
  }
}

pub fn Plan.remove(edit self, kind: Kind) {
  claim every toss in old @tosses { @tosses.has(toss) == (toss.kind != kind) }

  @tosses.retain(toss => toss.kind != kind)
}

// Only the encore's targets can be changed, and it can't have more than there are coins.
pub fn Plan.set_targets(edit self, beats: [Beat]) {
  if @piece == :encore and beats.size <= Kind.all.size { @targets = Set.of(beats).keys().sorted() }
}

pub fn Plan.toggle_target(edit self, beat: Beat) {
  others = @targets.filter(target => target != beat)
  @set_targets(if @targets.has(beat) { others } else { others + [beat] })
}

fn Plan.roomiest_spot(self) -> Spot {
  roomy_spots.min_by(spot => -(@tosses.map(toss => toss.spot.distance_squared(spot)).min() else 0))
    else panic("there are six roomy spots")
}
