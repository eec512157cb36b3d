import ./coin { Coin }
import ./contact { are_touching }

fn kinds(plan: Plan) -> List<Kind> { plan.tosses.map(toss => toss.kind) }

test "a coin can be added once, and only from the piece's purse" {
  var plan = Plan.opening(:cutting_in)
  for kind in [Kind.thaler, :heller, :florin, :thaler] { plan.add(kind) }
  expect kinds(plan) == [:thaler, :florin]
  plan.remove(:thaler)
  expect kinds(plan) == [:florin]
}

test "adding a coin that's already there keeps its settings" {
  var plan = Plan.opening(:first_spin)
  plan.add(:ducat)
  expect plan == Plan.opening(:first_spin)
}

test "coins that are added land clear of each other" {
  var plan = Plan.opening(:grand_waltz)
  for kind in Kind.all { plan.add(kind) }
  coins = plan.tosses.map(toss => Coin(toss))
  for i, coin in coins {
    expect not coins[..i].any(other => are_touching(coin, other))
  }
}

test "a toss that's later than the piece allows is left out" {
  toss = Toss { kind: :ducat, spin: 500, spot: roomy_spots[0], landing: 300 }
  expect Plan.for_piece(:partners, [toss]).tosses == [toss]
  expect Plan.for_piece(:partners, [Toss { ..toss, landing: 301 }]).tosses.is_empty()
}

test "only the encore's targets can be changed, and it holds six" {
  var fixed = Plan.opening(:partners), encore = Plan.opening(:encore)
  fixed.toggle_target(6)
  expect fixed.targets == [6, 9]
  for beat in [Beat(4), 9, 7] { encore.toggle_target(beat) }
  expect encore.targets == [6, 7, 12, 15, 18, 21]
  encore.set_targets([9, 4, 9])
  expect encore.targets == [4, 9]
}
