// How the boat would fare on a round, given what's been pledged and received so far.
import ./asks
import ./round { Round }
import ./shares
import ./shares { Standing }
import ./supply
import ./supply { Liters, Passage, Stretch }

// Stretch and passage `i` end at stop `i`, so the ones that leave that stop are `i + 1`.
pub data Forecast {
  round: Round,
  pledged: Map<Text, Liters>,
  stretches: List<Stretch>,
  passages: List<Passage>,
}

pub fn Forecast.new(round: Round, pledged: Map<Text, Liters>) -> Forecast {
  claim result.passages == supply.follow(round.plan.capacity, round.stretches(pledged))

  stretches = round.stretches(pledged)
  Forecast { round, pledged, stretches, passages: supply.follow(round.plan.capacity, stretches) }
}

pub fn Forecast.needed(self) -> Int { @stretches.sum(it => Int(it.needed)) }
pub fn Forecast.missing(self) -> Int { @passages.sum(it => Int(it.missing)) }
pub fn Forecast.loaded_on_the_way(self) -> Int { @passages[1..].sum(it => Int(it.loaded)) }

// How much more the boat could hold when it reaches a stop.
pub fn Forecast.room_at(self, stop: Int) -> Int { @round.plan.capacity - @passages[stop].left }

// How much of what's waiting at a stop won't fit.
pub fn Forecast.left_behind_at(self, stop: Int) -> Int {
  @stretches[stop + 1].waiting - @passages[stop + 1].loaded
}

// Returns how many more liters to ask for at each stop. What a village has already pledged for this
// round is weighed too, or the one that had just agreed would be asked again.
pub fn Forecast.asks(self, standings: [Standing]) -> List<Int> {
  claim result.size == @round.plan.stops.size

  // A village isn't asked once the boat has been there, or if it has said that it can't give.
  claim every i in 0..result.size {
    if i < @round.stops_passed() or @pledged.get(@round.plan.stops[i].village_id) == 0 {
      result[i] == 0
    }
  }

  var balances: List<Int?> = [none]  // There's nobody to ask at home.
  for at, stop in @round.plan.stops {
    balance = shares.balance_of(standings, stop.village_id) + @passages[at + 1].loaded
    may_ask = at >= @round.stops_passed() and @pledged.get(stop.village_id) != 0
    balances.push(if may_ask { balance } else { none })
  }

  asks.suggest(@round.plan.capacity, @stretches, balances)[1..]
}
