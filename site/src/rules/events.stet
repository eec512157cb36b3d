// What happened in a take, as a list to read.
import ./take { Take }

// Coins are given by their places in the take, which is the order of their lanes. `alone` is the
// tick at which a coin would have fallen with no other on the drum.
pub type Incident =
  | landing(coin: Int)
  | knock(first: Int, second: Int)
  | ending(coin: Int, alone: Int)

pub data Event { tick: Int, incident: Incident }

// At one moment, landings come first, then knocks, then endings, with coins in lane order.
fn place_in_list(event: Event) -> (Int, Int, Int, Int) {
  match event.incident {
    :landing(coin) => (event.tick, 0, coin, 0)
    :knock(first, second) => (event.tick, 1, first, second)
    :ending(coin, _) => (event.tick, 2, coin, 0)
  }
}

// Each landing, knock and ending up to and including the tick `until`.
pub fn events_of(run: Take, until: Int) -> List<Event> {
  claim every event in result { event.tick <= until }
  claim every i in 1..result.size { result[i - 1].tick <= result[i].tick }
  claim is_permutation(result, all_events(run).filter(event => event.tick <= until))

  // None is left out.
  claim every coin, toss in run.tosses {
    toss.landing > until or result.has(Event { tick: toss.landing, incident: :landing(coin) })
  }

  claim every knock in run.knocks {
    knock.tick > until
      or result.has(Event { tick: knock.tick, incident: :knock(knock.first, knock.second) })
  }

  claim every coin, tick in run.endings {
    tick > until
      or result.has(Event { tick, incident: :ending(coin, Take([run.tosses[coin]]).endings[0]) })
  }

  all_events(run).filter(event => event.tick <= until).sorted_by(place_in_list)
}

fn all_events(run: Take) -> List<Event> {
  landings = List.filled_by(run.tosses.size, coin => Event {
    tick: run.tosses[coin].landing,
    incident: :landing(coin),
  })

  knocks =
    run.knocks.map(knock => Event { tick: knock.tick, incident: :knock(knock.first, knock.second) })

  endings = List.filled_by(run.tosses.size, coin => Event {
    tick: run.endings[coin],
    incident: :ending(coin, Take([run.tosses[coin]]).endings[0]),
  })

  landings + knocks + endings
}
