// Each village's credit for a year, and its share by households.
import ../share/visit { Visit }
import ./round { Round }
import ./village { Households, Village }

pub data Standing { village_id: Text, households: Households, given: Int, share: Int }

// This is negative for a village that's behind.
pub fn Standing.balance(self) -> Int { @given - @share }

pub fn position_of(all: [Standing], village_id: Str) -> Size {
  all.find_where(it => it.village_id == village_id) else panic("every village has a standing")
}

pub fn balance_of(all: [Standing], village_id: Str) -> Int {
  all[position_of(all, village_id)].balance()
}

// Returns a standing for each village, in the same order. `villages` has their ids.
pub fn standings(villages: [(Text, Village)], rounds: [Round], year: Int) -> List<Standing> {
  claim result.size == villages.size
  claim every i in 0..result.size {
    result[i].village_id == villages[i].0 and result[i].given == credit(rounds, year, villages[i].0)
  }

  // Each share is within half a liter of the village's part of all that was given, by households.
  spec liters = villages.sum(it => credit(rounds, year, it.0))
  spec households = villages.sum(it => Int(it.1.households))
  claim every i in 0..result.size {
    2 * (result[i].share * households - liters * villages[i].1.households).abs() <= households
  }

  all_given = villages.sum(((id, _)) => credit(rounds, year, id))
  all_households = villages.sum(((_, village)) => Int(village.households))
  villages.map(((id, village)) => Standing {
    village_id: id,
    households: village.households,
    given: credit(rounds, year, id),
    share: share_of(all_given, village.households, all_households),
  })
}

// Rule 14. If the villages gave the same, then whatever was bought, and wherever, each has the same
// credit and the same share.
pub proof fn buying_changes_no_standing(
  villages: [(Text, Village)],
  one: [Round],
  other: [Round],
  year: Int,
) {
  require one.size == other.size
  require every i in 0..one.size {
    one[i].plan == other[i].plan and every visit: Visit {
      (one[i].receipts.get(visit)?.given else 0) == (other[i].receipts.get(visit)?.given else 0)
    }
  }

  claim standings(villages, one, year) == standings(villages, other, year)

  prove every id: Text { credit(one, year, id) == credit(other, year, id) }
}

// Returns the standings with the shares that they'll have once `more` liters have been given in
// all.
pub fn with_shares_after(all: [Standing], more: Int) -> List<Standing> {
  all_given = all.sum(it => it.given) + more
  all_households = all.sum(it => Int(it.households))
  all.map(it => Standing { ..it, share: share_of(all_given, it.households, all_households) })
}

// A Round has no pledges in it, so they can't earn credit. It belongs to the year that it leaves
// in.
fn credit(rounds: [Round], year: Int, village_id: Str) -> Int {
  claim result == rounds.sum(it => if it.plan.leaves.year == year {
    Int(it.receipts.get(Visit { village_id, way: :up })?.given else 0)
      + (it.receipts.get(Visit { village_id, way: :down })?.given else 0)
  } else {
    0
  })

  var liters = 0
  for round in rounds {
    if round.plan.leaves.year == year { liters += round.received_from(village_id) }
  }

  liters
}

// This is to the nearest liter, so villages of the same size always have the same share.
fn share_of(liters: Int, households: Int, all_households: Int) -> Int {
  require liters >= 0 and 0 < households <= all_households
  claim 2 * (result * all_households - liters * households).abs() <= all_households

  (2 * liters * households + all_households) / (2 * all_households)
}
