// A take that's being looked back over, and the moment that has been chosen in it.
import ./events { Event, events_of }
import ./meter { tick_of }
import ./performance { Performance }

// The take was played as far as the tick `reached`, and the study runs from 0 to `end`.
pub type Study {
  pub readonly performance: Frozen<Performance>,
  reached: Size,
  pub readonly end: Int,
  pub readonly moment: Int,
  pub readonly events: List<Event>,
}
  claim 0 <= @moment <= @end
  claim @end
    == if @reached < @performance.run.last_tick() {
      @reached
    } else {
      150 * @performance.final_beat()
    }
  claim @events == events_of(@performance.run, @end)
  // If a coin had yet to fall when the take was stopped, nothing later is given away.
  claim if any ending in @performance.run.endings { ending > @reached } {
    @moment <= @reached and every event in @events { event.tick <= @reached }
  }

pub fn Study.new(performance: Frozen<Performance>, reached: Size) -> Study {
  claim result.performance == performance and result.reached == reached and result.moment == 0

  end = if reached < performance.run.last_tick() {
    Int(reached)
  } else {
    tick_of(performance.final_beat())
  }

  Study { performance, reached, end, moment: 0, events: events_of(performance.run, end) }
}

// Goes to a tick, or as near to it as the study runs.
pub fn Study.go_to(edit self, tick: Int) {
  claim if 0 <= tick <= @end { @moment == tick }
  claim identical(self, Study { ..old self, moment: @moment })

  @moment = tick.clamp(0, @end)
}

// From its end, a study plays from the top.
pub fn Study.start_of_play(self) -> Int {
  if @moment == @end { 0 } else { @moment }
}

// The tick of the nearest event before the moment.
pub fn Study.previous(self) -> Int? {
  claim if result is some(tick) {
    tick < @moment and any event in @events { event.tick == tick }
  }

  claim every event in @events {
    event.tick >= @moment or (result is some(tick) and event.tick <= tick)
  }

  @events.map(event => event.tick).filter(tick => tick < @moment).max()
}

// The tick of the nearest event after the moment.
pub fn Study.next(self) -> Int? {
  claim if result is some(tick) {
    tick > @moment and any event in @events { event.tick == tick }
  }

  claim every event in @events {
    event.tick <= @moment or (result is some(tick) and event.tick >= tick)
  }

  @events.map(event => event.tick).filter(tick => tick > @moment).min()
}

// The place in the list of the last event that has happened by the moment.
pub fn Study.latest_event(self) -> Size? { @events.find_last_where(event => event.tick <= @moment) }
