// What the server saves, and the rules that it follows. Rows are held in memory, and each change is
// synced to a log on disk before the reply is sent.
import unicode
import server/members
import server/private_rows { Private }
import server/saved_state
import server/store
import ../share/units { Liters }
import ../share/visit { Visit, Way }
import ./name { Name }
import ./roles
import ./roles { Role }
import ./plan { Plan, is_route }
import ./round { Round, SavedReceipt }
import ./village { Village }

pub type Phone = Text
  where it.size <= 30
      and it.bytes.count(c => c.is_digit()) >= 5
      and it.bytes.all(c => c is '0'..='9' | '+' | ' ' | '-' | '(' | ')'),
    "Enter a phone number, such as +51 965 555 010."

pub type Note = Text where it.char_count() <= 200, "Keep the note to 200 characters."

// `author_id` and `at` say who last changed it, and when.
pub data Pledge { liters: Liters, note: Note, author_id: Text, at: Moment }

// The round's id, the village's id and the way's name.
pub type PledgeKey = (Text, Text, Text)

pub fn pledge_key(round_id: Str, visit: Visit) -> PledgeKey {
  (round_id, visit.village_id, visit.way.name)
}

fn visit_in(key: PledgeKey) -> Visit? {
  claim every visit: Visit {
    (result == visit) == (key.1 == visit.village_id and key.2 == visit.way.name)
  }

  Visit { village_id: key.1, way: try Way.from_name(key.2) }
}

pub data VillageIndexes { name: store.Index<Text> }

pub VillageIndexes is store.Indexes<Text, Village> {
  fn add_keys(edit self, _id: Text, row: Village) { @name.add_unique(unicode.name_key(row.name)) }
}

pub data CoordinatorIndexes { village: store.Index<Text> }

pub CoordinatorIndexes is store.Indexes<Text, Text> {
  fn add_keys(edit self, _user_id: Text, village_id: Text) { @village.add(village_id) }
}

pub type State {
  // By user id. Show these to others, and not email addresses.
  pub names: store.Table<Text, Name> = store.Table(),
  pub phones: store.Table<Text, Private<Phone>> = store.Table(),  // by user id
  pub villages: store.Table<Text, Village, store.InMemory, VillageIndexes> = store.Table(),

  // The id of each coordinator's village, by user id.
  pub coordinators: store.Table<Text, Text, store.InMemory, CoordinatorIndexes> = store.Table(),
  pub rounds: store.Table<Text, Round> = store.Table(),
  pub pledges: store.Table<PledgeKey, Pledge> = store.Table(),
}

pub State is store.Tables { pledges as store.key_version(2, by: going_up) }

// A pledge used to be saved by round and village, when every stop was going up.
fn going_up(old: (Text, Text)) -> PledgeKey? { (old.0, old.1, Text(Way.up.name)) }

pub const database = saved_state.Database<State>.new()

// Users sign in with an email address that they've shown is theirs. Their session is in a cookie.
pub const store_options: saved_state.Options = saved_state.Options {
  members: members.Options {
    token_transport: :cookie,
    names: :confirmed_emails,
    // This lets a priest disable one who has left.
    top_role: Role.priest.rank(),
  },
}

pub State is saved_state.Stored {
  keeps_members = true
  keeps_jobs = true
  staff_role = Role.priest.rank()  // The lowest rank for an export that takes `Staff`.

  // This runs after every change, whichever mutation, job or sign-up made it. If a rule is broken,
  // nothing is saved. To add a rule, copy one of these, and test it in state.tests.
  fn rules(before: State, after: State, edit tx: saved_state.Tx) {
    // A new table won't compile until it's listed here. Give it a rule, or write `name: _`.
    State { names, phones, villages, coordinators, rounds, pledges } = after

    is_priest = roles.is_priest(tx.role)
    only_own_name = names.all_changes(before.names, (member_id, _, _) => member_id == tx.user_id)
    kept_names = tx.keeps_rule("only a priest sets someone else's name", is_priest or only_own_name)
    proved require kept_names

    only_own_phone = phones.all_changes(before.phones, (user_id, _, _) => user_id == tx.user_id)
    kept_phones = tx.keeps_rule("only its owner sets a phone number", only_own_phone)
    proved require kept_phones

    same_villages = villages.all_changes(before.villages, (_, _, _) => false)
    kept_villages = tx.keeps_rule("only a priest changes a village", is_priest or same_villages)
    proved require kept_villages

    same_coordinators = coordinators.all_changes(before.coordinators, (_, _, _) => false)
    kept_coordinators =
      tx.keeps_rule("only a priest says who coordinates a village", is_priest or same_coordinators)
    proved require kept_coordinators

    same_rounds = rounds.all_changes(before.rounds, (_, _, _) => false)
    kept_rounds = tx.keeps_rule("only a priest changes a round", is_priest or same_rounds)
    proved require kept_rounds

    none_deleted = rounds.all_changes(before.rounds, (_, _, new_round) => new_round is not none)
    kept_none_deleted = tx.keeps_rule("a round is never deleted", none_deleted)
    proved require kept_none_deleted

    // This compares the whole round, so that it covers a field that's added later.
    closed_is_fixed = rounds.all_changes(before.rounds, (_, old_round, new_round) => {
      was = old_round else return true
      was.status is :open or new_round == was or new_round == Round { ..was, status: :open }
    })

    kept_closed =
      tx.keeps_rule("a closed round stays as it is until it's reopened", closed_is_fixed)
    proved require kept_closed

    own_pledges = pledges.all_changes(
      before.pledges,
      (key, _, _) => before.coordinators.get(tx.user_id) == key.1,
    )
    kept_own_pledges =
      tx.keeps_rule("only a village's own coordinator changes its pledge", own_pledges)
    proved require kept_own_pledges

    in_time = pledges.all_changes(
      before.pledges,
      (key, _, _) => before.rounds.get(key.0) is some(round)
        and visit_in(key) is some(visit)
        and round.is_coming_to(visit),
    )
    kept_in_time = tx.keeps_rule("a pledge changes only while the boat is still to come", in_time)
    proved require kept_in_time
  }

  // These are true of all the rows, and a new release tests them on the rows that it starts with.
  fn invariants(before: State, after: State, edit checks: saved_state.Checks) {
    State { phones, villages, coordinators, rounds, .. } = after

    // A number is found by its key, but shown to its `owner`.
    right_owners = phones.all_changes(
      before.phones,
      (user_id, _, phone) => phone is none or phone?.owner == user_id,
    )
    kept_right_owners =
      checks.keeps_rule("a phone number is saved under its owner's id", right_owners)
    proved require kept_right_owners

    has_village = coordinators.all_new_values(before.coordinators, id => id, id => villages.has(id))
    kept_has_village = checks.keeps_rule("a coordinator's village exists", has_village)
    proved require kept_has_village

    sound_routes = rounds.all_new_values(
      before.rounds,
      it => it.plan,
      it => after.has_villages_of(it) and it.route_refusal() is none,
    )
    kept_routes = checks.keeps_rule(
      "a route goes up and then down, by villages that exist, each once a way",
      sound_routes,
    )
    proved require kept_routes

    on_route = rounds.all_new_values(
      before.rounds,
      it => it,
      it => it.receipt_off_route() is none
        and (it.status is not :canceled or (it.total_received() <= 0 and it.total_bought() <= 0)),
    )
    kept_on_route = checks.keeps_rule(
      "fuel is received or bought only at a stop on the route, and never on a canceled round",
      on_route,
    )
    proved require kept_on_route

    all_fits = rounds.all_new_values(before.rounds, it => it, it => it.first_overflow() is none)
    kept_all_fits =
      checks.keeps_rule("all the fuel that's received or bought fits in the boat", all_fits)
    proved require kept_all_fits

    only_unused = villages.all_changes(
      before.villages,
      (id, _, _) => villages.has(id) or not after.uses_village(id),
    )
    kept_only_unused = checks.keeps_rule("a village that's in use isn't removed", only_unused)
    proved require kept_only_unused

    // Those checks look only at what has changed. This proves that they're enough for every row.
    spec all_held = has_village and sound_routes and on_route and only_unused
    proved require if before.is_sound() and checks.have_passed() and all_held { after.is_sound() }
  }
}

pub fn State.uses_village(self, id: Str) -> Bool {
  spec has_coordinator = any user_id: Text { @coordinators.row(user_id) == id }
  spec is_on_a_route = any round_id: Text {
    @rounds.row(round_id) is some(round) and any stop in round.plan.stops { stop.village_id == id }
  }

  claim result == (has_coordinator or is_on_a_route)

  @coordinators.count_by(it => it.village, id) > 0
    or @rounds.all().values().any(it => it.plan.stops_at(id))
}

pub fn State.has_villages_of(self, plan: Plan) -> Bool {
  claim result == every stop in plan.stops { @villages.row(stop.village_id) is not none }

  plan.stops.all(stop => @villages.has(stop.village_id))
}

pub fn State.village_name(self, id: Str) -> Text {
  @villages.get(id)?.name else panic("a village that's in use isn't removed")
}

// The liters pledged at each stop of a round.
pub fn State.pledged(self, round_id: Str) -> Map<Visit, Liters> {
  claim every visit: Visit {
    result.get(visit) == @pledges.row((round_id, visit.village_id, visit.way.name))?.liters
  }

  rows = @pledges.all().under(round_id).to_list()
  var pledged = Map<Visit, Liters>()
  for at, (key, pledge) in rows {
    invariant every visit: Visit {
      if pledged.get(visit) is some(liters) {
        @pledges.row((round_id, visit.village_id, visit.way.name))?.liters == liters
      } else {
        every i in 0..at {
          rows[i].0.1 != visit.village_id or rows[i].0.2 != visit.way.name
        }
      }
    }

    visit = visit_in(key) else panic("a pledge is saved only for a stop")
    pledged[visit] = pledge.liters
  }

  pledged
}

// ## What's proved of every row
// These call none of the code's helpers, so that a mistake in one can't change a rule along with
// its check.

spec fn State.is_sound(self) -> Bool {
  @coordinators_have_villages()
    and @stops_have_villages()
    and @routes_are_in_order()
    and @receipts_are_on_route()
}

pub proof fn new_state_is_sound() { claim State {}.is_sound() }

spec fn State.coordinators_have_villages(self) -> Bool {
  every user_id: Text {
    if @coordinators.row(user_id) is some(village_id) { @villages.row(village_id) is not none }
  }
}

spec fn State.stops_have_villages(self) -> Bool {
  every round_id: Text {
    if @rounds.row(round_id) is some(round) {
      every stop in round.plan.stops { @villages.row(stop.village_id) is not none }
    }
  }
}

spec fn State.routes_are_in_order(self) -> Bool {
  every round_id: Text {
    if @rounds.row(round_id) is some(round) { is_route(round.plan.stops) }
  }
}

spec fn State.receipts_are_on_route(self) -> Bool {
  every round_id: Text {
    if @rounds.row(round_id) is some(round) {
      every visit, receipt in round.receipts {
        (round.status is not :canceled or receipt == SavedReceipt { given: 0, bought: 0 })
          and any stop in round.plan.stops {
            stop.village_id == visit.village_id and stop.way == visit.way
          }
      }
    }
  }
}
