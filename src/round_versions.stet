// How a round is saved, and how one that an earlier release saved is read.
part of round

pub Round is store.Row {
  version = 3
  receipts as "received"

  fn upgrade(take old: RoundV2) -> Round {
    claim result.plan == old.plan and result.status == old.status
    claim every visit: Visit {
      result.receipts.get(visit)
        == old.received.get(visit).map(given => SavedReceipt { given, bought: 0 })
    }

    receipts = old.received.map((visit, given) => (copy visit, SavedReceipt { given }))
    Round { plan: old.plan, status: old.status, receipts: Map.of(receipts, it => it) }
  }
}

// A round from before fuel could be bought, which has just the liters from each village.
data RoundV2 { plan: Plan, status: Status = :open, received: Map<Visit, Liters> = Map() }

pub RoundV2 is store.Row {
  version = 2

  fn upgrade(take old: RoundV1) -> RoundV2 {
    claim result.plan == old.plan and result.status == old.status
    claim every visit: Visit {
      result.received.get(visit)
        == if visit.way is :up { old.received.get(visit.village_id) } else { none }
    }

    going_up = old.received.map((village_id, liters) => (Visit { village_id, way: :up }, liters))
    RoundV2 { plan: old.plan, status: old.status, received: Map.of(going_up, it => it) }
  }
}

// A round from before the boat stopped on the way down, whose fuel was saved by village.
data RoundV1 { plan: Plan, status: Status = :open, received: Map<Text, Liters> = Map() }
pub RoundV1 is store.Row
