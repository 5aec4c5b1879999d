// What each village has given in a year, beside its share.
import fields
import time { Date }
import server/backend { Now, User }
import ../share/visit { Visit, Way }
import ./access
import ./round { Round }
import ./shares
import ./shares { Standing }
import ./state { State }

pub data VillageGiving {
  key id: Text,
  name: Text,
  households: Int,
  given: Int,
  share: Int,
  balance: Int,
}

pub VillageGiving is fields.Fields

// The fuel that a village gave at one stop. `shown_way` is none if its round only stops going up.
pub data Gift {
  round_id: Text,
  round: Text,
  leaves: Date,
  village: Text,
  shown_way: Way?,
  liters: Int,
}

pub Gift is fields.Fields

pub data YearOfGiving {
  year: Int,
  years: List<Int>,  // Those that there are to choose from.
  total: Int,
  villages: List<VillageGiving>,
  gifts: List<Gift>,
}

// With no `chosen` year, it's the present one in UTC.
export query of_year(user: User, now: Now, db: State, chosen: Int?) -> YearOfGiving {
  claim succeeds and (chosen is none or chosen == result.year)

  // Rule 6, from the saved rows to what the page is given.
  claim succeeds and result.villages.map(it => it.id) == db.villages.entries().map(it => it.0)
  claim succeeds
    and every shown in result.villages { shown.given == received_from(db, shown.id, result.year) }

  this_year: Int = time.date(now).year
  year = chosen else this_year
  rounds = access.all_rounds(db, user)
  standings = standings_in(db, user, year)
  YearOfGiving {
    year,
    years: years_with(rounds, this_year),
    total: standings.sum(it => it.given),
    villages: standings.map(it => describe(db, it)),
    gifts: rounds
      .filter(((_, it)) => it.plan.leaves.year == year)
      .flat_map(((id, it)) => gifts_on(db, id, it)),
  }
}

pub fn standings_in(db: State, user: User, year: Int) -> List<Standing> {
  claim result.map(it => it.village_id) == db.villages.entries().map(it => it.0)
  claim every standing in result {
    standing.given == received_from(db, standing.village_id, year)
  }

  rounds = access.all_rounds(db, user).map(((_, round)) => round)
  shares.standings(access.all_villages(db, user), rounds, year)
}

spec fn received_from(db: State, village_id: Str, year: Int) -> Int {
  db.rounds.entries().map(it => it.1).sum(round => if round.plan.leaves.year == year {
    Int(round.receipts.get(Visit { village_id, way: :up })?.given else 0)
      + (round.receipts.get(Visit { village_id, way: :down })?.given else 0)
  } else {
    0
  })
}

fn years_with(rounds: [(Text, Round)], this_year: Int) -> List<Int> {
  var years: List<Int> = [this_year]
  for (_, round) in rounds {
    if not years.has(round.plan.leaves.year) { years.push(round.plan.leaves.year) }
  }

  years.sorted()
}

fn describe(db: State, standing: Standing) -> VillageGiving {
  Standing { village_id, households, given, share } = standing
  VillageGiving {
    id: village_id,
    name: db.village_name(village_id),
    households,
    given,
    share,
    balance: standing.balance(),
  }
}

fn gifts_on(db: State, round_id: Str, round: Round) -> List<Gift> {
  round.plan.stops.filter_map(stop => {
    liters = round.receipts.get(stop.visit())?.given else 0
    if liters == 0 { return none }
    village = db.village_name(stop.village_id)
    shown_way = round.plan.shown_way(stop.way)
    some(Gift {
      round_id,
      round: round.plan.name,
      leaves: round.plan.leaves,
      village,
      shown_way,
      liters,
    })
  })
}
