// How the boat would fare on a round, given what's been pledged and received so far.
import ../share/units { Liters }
import ../share/visit { Visit }
import ./asks
import ./round { Round }
import ./shares
import ./shares { Standing }
import ./supply
import ./supply { Passage, Stretch }
import ./what_if
import ./what_if { WhatIf }

// Stretch and passage `i` end at stop `i`, so the ones that leave that stop are `i + 1`.
pub type Forecast {
  pub readonly round: Round,
  pub readonly pledged: Map<Visit, Liters>,
  pub readonly stretches: List<Stretch>,
  pub readonly passages: List<Passage>,
}
  claim @round.stretches(@pledged) returns _ and @stretches == @round.stretches(@pledged)
  claim supply.are_passages(@passages, @round.plan.capacity, @stretches)

pub fn Forecast.new(round: Round, pledged: Map<Visit, Liters>) -> Forecast {
  claim identical(result.round, round) and identical(result.pledged, pledged)
  claim result.passages == supply.follow(round.plan.capacity, round.stretches(pledged))

  stretches = round.stretches(pledged)
  Forecast { round, pledged, stretches, passages: supply.follow(round.plan.capacity, stretches) }
}

pub fn Forecast.needed(self) -> Int { @stretches.sum(it => Int(it.needed)) }

// What's loaded on the way, less what was bought. All of that went aboard, by rule 2.
pub fn Forecast.from_villages(self) -> Int {
  @passages[1..].sum(it => Int(it.loaded)) - @round.total_bought()
}

pub fn Forecast.missing(self) -> Int {
  claim result == @as_pledged().total_missing()

  proof what_if.follow_agrees(@as_pledged(), @stretches, @passages)
  @passages.sum(it => Int(it.missing))
}

pub spec fn Forecast.as_pledged(self) -> WhatIf {
  WhatIf { capacity: @round.plan.capacity, stretches: @stretches, extra: [] }
}

// How much more the boat could hold when it reaches a stop.
pub fn Forecast.room_at(self, stop: Int) -> Int { @round.plan.capacity - @passages[stop].left }

// How much of what's waiting at a stop won't fit.
pub fn Forecast.left_behind_at(self, stop: Int) -> Int {
  @stretches[stop + 1].waiting - @passages[stop + 1].loaded
}

// Returns how many more liters to ask for at each stop. It goes by where the villages will stand
// after this round, so their pledges are weighed, and the round's fuel adds to every share.
pub fn Forecast.asks(self, standings: [Standing]) -> List<Int> {
  claim result.size == @round.plan.stops.size

  // Nothing is asked at a stop once the boat has been there, or if it has pledged 0.
  claim every i in 0..result.size {
    if i < @round.stops_passed() or @pledged.get(@round.plan.stops[i].visit()) == 0 {
      result[i] == 0
    }
  }

  // It would all go aboard without crowding out other fuel, and each liter makes up a missing one.
  spec as_asked = @as_pledged().given([0] + result)
  claim every i in 0..result.size {
    result[i] >= 0 and as_asked.loaded(i + 1) == @as_pledged().loaded(i + 1) + result[i]
  }

  claim as_asked.total_missing() == @as_pledged().total_missing() - result.sum()

  // Whatever else the villages that may be asked gave, no less would be missing.
  claim every other: List<Int> {
    if @could_be_asked(other) {
      as_asked.total_missing() <= @as_pledged().given(other).total_missing()
    }
  }

  givers = @givers(standings)

  // The liters that are asked for in all don't depend on the balances.
  to_ask = asks.suggest(@round.plan.capacity, @stretches, givers, @balances(standings)).sum()
  to_collect = @passages[@round.stops_passed() + 1..].sum(it => Int(it.loaded))
  balances = @balances(shares.with_shares_after(standings, to_collect + to_ask))
  by_stretch = asks.suggest(@round.plan.capacity, @stretches, givers, balances)

  // Nothing is asked for at home, so no liters are dropped here.
  prove [0] + by_stretch[1..] == by_stretch
  by_stretch[1..]
}

// For each stretch, the position in `standings` of the village at its start, or none if there's
// nobody to ask there.
fn Forecast.givers(self, standings: [Standing]) -> List<Size?> {
  claim result.size == @round.plan.stops.size + 1 and result[0] is none
  claim every i, stop in @round.plan.stops {
    (result[i + 1] is none) == (i < @round.stops_passed() or @pledged.get(stop.visit()) == 0)
  }

  // Both of a village's stops go by its one standing.
  claim every i, stop in @round.plan.stops {
    if result[i + 1] is some(village) {
      village < standings.size and standings[village].village_id == stop.village_id
    }
  }

  passed = @round.stops_passed()
  var givers: List<Size?> = [none]  // The first stretch starts at home.
  for at, stop in @round.plan.stops {
    may_ask = at >= passed and @pledged.get(stop.visit()) != 0
    givers.push(if may_ask { shares.position_of(standings, stop.village_id) } else { none })
  }

  givers
}

// How far ahead each village is with its pledges. What it gave at a stop that the boat has passed
// is already in its standing.
fn Forecast.balances(self, standings: [Standing]) -> List<Int> {
  claim result.size == standings.size

  var balances = standings.map(it => it.balance())
  for at in @round.stops_passed()..@round.plan.stops.size {
    village = shares.position_of(standings, @round.plan.stops[at].village_id)
    balances[village] += @passages[at + 1].loaded
  }

  balances
}

// `extra` is by stretch, so its first liters would come from home.
pub spec fn Forecast.could_be_asked(self, extra: [Int]) -> Bool {
  extra.size == @round.plan.stops.size + 1
    and extra[0] == 0
    and every i, stop in @round.plan.stops {
      if i < @round.stops_passed() or @pledged.get(stop.visit()) == 0 { extra[i + 1] == 0 }
    }
}
