// The small parish that most scenes begin with. Its figures are easy to work out by hand:
//
//     Mission ──20 L── Alto ──25 L── Boca ──15 L── Cruz ──40 L── Mission
//
// The boat holds 60 L and sets out with 30. Alto has 10 households, Boca 20 and Cruz 30.
import calls { Edit, ExportCall, Seen }
import test_tabs { BrowserTab }
import time { Date }
import server/scenarios { TestClient }
import ../share/receipt { Marking, Receipt }
import ../share/units { Liters }
import ../share/visit { Visit, Way }
import ./account { signed_in }
import ./entered_plan { EnteredPlan }
import ./giving { YearOfGiving }
import ./people { invited }
import ./plan { Plan, Stop }
import ./pledges { Offer }
import ./receipts
import ./reports { Report }
import ./round { Status }
import ./rounds { Progress }
import ./villages { Details }

// Ann coordinates Alto, and Bo coordinates Boca. The texts are ids. The methods below are about the
// round that `round_id` names, which at first is the Lent round.
pub data Parish {
  priest: TestClient,
  ann: TestClient,
  bo: TestClient,
  alto: Text,
  boca: Text,
  cruz: Text,
  round_id: Text,
}

pub fn day(text: Str) -> Date { Date.parse(text) else panic("that isn't a date") }

pub fn up(village_id: Str) -> Visit { Visit { village_id, way: :up } }

pub fn down(village_id: Str) -> Visit { Visit { village_id, way: :down } }

// ## Where a scene begins

pub fn Parish.new() -> Parish {
  priest = signed_in("priest")
  alto = priest.send(Server.villages.add(Details { name: "Alto", households: 10 }))
  boca = priest.send(Server.villages.add(Details { name: "Boca", households: 20 }))
  cruz = priest.send(Server.villages.add(Details { name: "Cruz", households: 30 }))
  (ann, bo) = (invited("ann", :coordinator(alto)).0, invited("bo", :coordinator(boca)).0)
  round_id = priest.send(Server.rounds.add(EnteredPlan(lent_plan(alto, boca, cruz))))
  Parish { priest, ann, bo, alto, boca, cruz, round_id }
}

pub fn lent_plan(alto: Str = "alto", boca: Str = "boca", cruz: Str = "cruz") -> Plan {
  Plan {
    name: "Lent round",
    leaves: day("2027-03-08"),
    home: "Mission",
    capacity: 60,
    starting_fuel: 30,
    stops: [
      Stop { village_id: alto, needed: 20, day: day("2027-03-09") },
      Stop { village_id: boca, needed: 25 },
      Stop { village_id: cruz, needed: 15 },
    ],
    needed_home: 40,
  }
}

// Of these, 40, 30 and 20 L fit in the boat.
pub fn Parish.with_pledges() -> Parish {
  parish = Parish()
  parish.pledge_going_up(40, 30, 30)
  parish
}

// The same parish, with a round that comes back. The boat holds 50 L, and sets out with 30.
//
//     Mission ──30── Alto ──30── Boca ──30── Cruz ──20── Boca ──20── Alto ──20── Mission
pub fn Parish.both_ways() -> Parish {
  parish = Parish()
  parish.replan(it => it = both_ways_plan(parish.alto, parish.boca, parish.cruz))
  parish
}

pub fn both_ways_plan(alto: Str = "alto", boca: Str = "boca", cruz: Str = "cruz") -> Plan {
  Plan {
    ..lent_plan(),
    capacity: 50,
    stops: [
      Stop { village_id: alto, needed: 30, day: day("2027-03-09") },
      Stop { village_id: boca, needed: 30 },
      Stop { village_id: cruz, needed: 30 },
      Stop { village_id: boca, way: :down, needed: 20, day: day("2027-03-12") },
      Stop { village_id: alto, way: :down, needed: 20, day: day("2027-03-13") },
    ],
    needed_home: 20,
  }
}

// The round that comes back, with pledges that are just enough for it.
pub fn Parish.both_ways_with_enough() -> Parish {
  parish = Parish.both_ways()
  parish.pledge_going_up(30, 30, 50)
  _ = parish.ann.send(parish.pledging(parish.alto, 10, way: :down))
  parish
}

// Plans another round, and returns the same people and villages with that one.
pub fn Parish.with_new_round(self, plan: Plan) -> Parish {
  Parish { ..self, round_id: @priest.send(Server.rounds.add(EnteredPlan(plan))) }
}

// ## What the server says

pub fn Parish.report(self) -> Report { @priest.send(Server.reports.one(@round_id)) }

pub fn Parish.aboard(self) -> List<Int> { @report().stretches.map(it => Int(it.passage.aboard)) }

pub fn Parish.pledges(self) -> List<Liters?> { @report().stops.map(it => it.pledge?.offer.liters) }

pub fn Parish.asked(self) -> List<Int> { @report().stops.map(it => it.asked) }

fn Parish.receipt_at(self, visit: Visit) -> Receipt? {
  @report().stops.first_where(it => it.visit == visit)?.receipt
}

pub fn Parish.giving(self, year: Int? = none) -> YearOfGiving {
  @ann.send(Server.giving.of_year(year))
}

pub fn Parish.credits(self, year: Int? = none) -> List<Int> {
  @giving(year: year).villages.map(it => it.given)
}

pub fn Parish.shares(self) -> List<Int> { @giving().villages.map(it => it.share) }

// ## Calls that an up-to-date page would make, for a test to send

pub fn Parish.pledging(self, village_id: Str, liters: Int, way: Way = :up) -> ExportCall<Offer?> {
  visit = Visit { village_id, way }
  was = copy @report().stops.first_where(it => it.visit == visit)?.pledge?.offer
  Server.pledges.set(@round_id, visit, Edit.of(was, some(Offer { liters })))
}

pub fn Parish.marking(
  self,
  village_id: Str,
  liters: Liters,
  way: Way = :up,
  bought: Liters? = none,
) -> ExportCall<Marking> {
  visit = Visit { village_id, way }
  was = Marking(@receipt_at(visit))
  Server.receipts.mark(@round_id, visit, Edit.of(was, :entered(Receipt { given: liters, bought })))
}

pub fn Parish.unmarking(self, village_id: Str, way: Way = :up) -> ExportCall<()> {
  visit = Visit { village_id, way }
  Server.receipts.unmark(@round_id, visit, Seen.of(@receipt_at(visit)))
}

pub fn Parish.making_it(self, status: Status) -> ExportCall<()> {
  shown = @report()
  Server.rounds.set_status(
    Seen.of(Progress {
      id: @round_id,
      status: shown.status,
      received: shown.received,
      bought: shown.bought,
    }),
    status,
  )
}

// ## Steps

pub fn Parish.replan(self, make_edit: fn(edit Plan)) {
  was = @report().plan
  var now = copy was
  make_edit(edit now)
  _ = @priest.send(Server.rounds.replan(@round_id, Edit.of(EnteredPlan(was), EnteredPlan(now))))
}

// Cy is invited to coordinate Cruz, so this can be called only once.
pub fn Parish.pledge_going_up(self, alto: Int, boca: Int, cruz: Int) {
  _ = @ann.send(@pledging(@alto, alto))
  _ = @bo.send(@pledging(@boca, boca))
  _ = invited("cy", :coordinator(@cruz)).0.send(@pledging(@cruz, cruz))
}

pub fn Parish.receive(
  self,
  village_id: Str,
  liters: Liters,
  way: Way = :up,
  bought: Liters? = none,
) {
  _ = @priest.send(@marking(village_id, liters, way: way, bought: bought))
}

pub fn Parish.unmark(self, village_id: Str, way: Way = :up) {
  @priest.send(@unmarking(village_id, way: way))
}

pub fn Parish.open(self, person: TestClient) -> BrowserTab {
  person.open_tab("/rounds/{@round_id}")
}

pub fn Parish.edit_plan(self, person: TestClient) -> BrowserTab {
  person.open_tab("/rounds/{@round_id}/edit")
}
