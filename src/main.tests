// Runs that take the same actions on the whole server and on a model, and compare them. The model
// is in model.tests, actions.tests drives both, and expectations.tests says what has to be shown.
import keys
import server/scenarios
import ./actions { Action, Pick, act, join, record }
import ./expectations {
  expect_details, expect_past_offers, expect_present, expect_residents_view, findings_shown,
}
import ./model { Kind, Model }
import ./scenes { secretary, with_server }

with scenarios
with Keys, keys.KeyChecks = scenes.test_keys()

// Starts with four households of one tenant each.
fn compare_with_model(actions: [Action]) {
  var world = Model {}
  for person in model.everyone[..4] {
    id = secretary().post("/households", `{"name":"A household"}`).int_at("id")
    world.households.push(id)
    join(edit world, id, 0)
    record(edit world, person, :tenancy, 0, none)
  }

  for action in actions {
    act(edit world, action)
    for kind in Kind.all { world.make_offers(kind) }
    expect_present(world)
  }

  expect_past_offers(world)
  expect_details(world)
  for person in model.everyone[..world.arrivals.size] { expect_residents_view(world, person) }
}

// The longest runs start with a close race that's already been decided, so that late priorities
// matter. They also have a household of three, so that several can separate.
const opening: List<Action> = [
  :apply(:garage, 2, none),
  :apply(:garage, 0, none),
  :pass(2),
  :apply(:garage, 1, none),
  :apply(:storage, 0, none),
  :apply(:storage, 3, 1),
  :pass(5),
  :add_vacant(:garage),
  :decline(0),
  :decline(0),
  :join(0, 4),
  :join(0, 2),
]

type Actions = List<Action> where 15 <= it.size <= 30

test "points, offers, who was passed over and who sees what all agree with the model" (
  actions: Actions,
) {
  set_time_limit(5m)
  with_server(() => compare_with_model(opening + actions))
}

test "the priority of a resident who was recorded late is reviewed like any other" {
  with_server(() => {
    compare_with_model(opening + [:record(4, :high, 2, none)])
    expect findings_shown(secretary()).map(finding => finding.household_id) == [1]
  })
}

type Regrouping = Action where it is :join(_, _) | :leave(_) | :combine(_, _) | :separate(_, _, _)
type Regroupings = List<Regrouping> where 6 <= it.size <= 12

// No day passes, so nobody has a point, and only the applications decide the order.
test "a tie goes to the earlier application, whoever has come and gone since" (
  changes: Regroupings,
) {
  set_time_limit(2m)
  applications = List.filled_by(4, i => Action.apply(:garage, [2, 0, 3, 1][i], none))
  with_server(() => compare_with_model(applications + changes + [:add_vacant(:garage)]))
}

type DailyRegroupings = List<Regrouping> where 4 <= it.size <= 8

// Residents have different rates, so it shows if a day is counted in the wrong household.
const priorities: List<Action> = [
  :record(1, :raised, 1, none),
  :record(2, :high, 1, none),
  :record(3, :urgent, 1, none),
]

test "paper applications agree with the model, however the households have changed since" (
  changes: DailyRegroupings,
) {
  set_time_limit(2m)
  days = changes.flat_map(change => [Action.pass(1), change])
  papers = List.filled_by(8, i => Action.apply(:garage, i, 9))
  with_server(() => compare_with_model(priorities + days + papers))
}

// Four waits of different lengths and rates end up in one household, on both lists.
const gathering: List<Action> = [
  :apply(:garage, 1, none),
  :apply(:storage, 2, none),
  :pass(2),
  :apply(:garage, 3, none),
  :apply(:storage, 1, none),
  :pass(2),
  :apply(:garage, 2, none),
  :apply(:storage, 0, none),
  :pass(2),
  :combine(0, 1),
  :combine(2, 3),
  :pass(1),
  :combine(0, 2),
  :join(0, 3),
]

type Founder = Int where 0 <= it <= 3

test "a leaver's days agree with the model, however the household changes afterward" (
  leaver: Founder,
  changes: DailyRegroupings,
) {
  set_time_limit(2m)
  days = changes.flat_map(change => [change, Action.pass(1)])

  // In the end they part, which shows who has which days.
  partings = List.filled_by(6, i => Action.separate(i, 0, 0))
  with_server(() => compare_with_model(priorities + gathering + [:leave(leaver)] + days + partings))
}

// The first household has three lodgers, and an offer on each list. The second has one lodger, and
// an offer of a garage. The third waits for a storage room.
const lodging: List<Action> = [
  :apply(:garage, 1, none),
  :add_vacant(:garage),
  :apply(:garage, 0, none),
  :apply(:storage, 0, none),
  :apply(:storage, 2, none),
  :add_vacant(:garage),
  :add_vacant(:storage),
  :join(0, 1),
  :join(0, 1),
  :join(0, 1),
  :join(1, 1),
]

type Upset = Action where it is :leave(_) | :extend(_, _) | :revoke(_) | :decline(_) | :pass(_)
type Upsets = List<Upset> where 4 <= it.size <= 8

type Extension = Int where 15 <= it <= 60

test "a departure never shortens the time to answer, on either list" (
  for_storage: Extension,
  for_garage: Extension,
  upsets: Upsets,
) {
  set_time_limit(2m)
  extensions: List<Action> = [:extend(0, for_storage), :extend(1, for_garage)]
  actions = lodging + extensions + upsets + [:leave(4), :leave(5)]
  with_server(() => compare_with_model(actions))
}

type LaterActions = List<Action> where 6 <= it.size <= 12

// The household parts before the offer, so that there's a rival to review.
test "an erased resident's days agree with the model, whatever is recorded afterward" (
  leaver: Founder,
  actions: LaterActions,
) {
  set_time_limit(3m)
  erasure: List<Action> = [
    :record(leaver, :suspension, 5, 1),
    :separate(0, 1, 0),
    :pass(1),
    :add_vacant(:garage),
    :record(leaver, :urgent, 4, 2),
    :leave(leaver),
    :erase(leaver),
  ]

  with_server(() => compare_with_model(priorities + gathering + erasure + actions))
}

// The first household ends up resting, with a newcomer who carries no refusal. The second and the
// fourth have each refused two garages, and the third holds one.
const refusing: List<Action> = [
  :apply(:garage, 0, none),
  :apply(:garage, 2, none),
  :join(0, 1),
  :add_vacant(:garage),
  :decline(0),
  :accept(0),
  :pass(1),
  :apply(:garage, 1, none),
  :apply(:garage, 3, none),
  :join(1, 1),
  :add_vacant(:garage),
  :decline(0),
  :decline(0),
  :decline(0),
  :pass(1),
  :add_vacant(:garage),
  :decline(0),
  :decline(0),
  :decline(0),
  :join(0, 1),
]

test "the runs about refusals start with one household resting, and two that are close to it" {
  with_server(() => {
    compare_with_model(refusing)
    statements = [1, 2, 4].map(id => secretary().get("/households/{id}/applications/garage"))
    expect statements.map(statement => statement.int_at("refusals")) == [3, 2, 2]
  })
}

type Turn =
  | regroup(Regrouping)
  | free_garage
  | decline_all
  | lapse
  | start_again(Pick)
  | excuse(Pick)

type Turns = List<Turn> where 5 <= it.size <= 10

fn Turn.actions(self) -> List<Action> {
  match self {
    :regroup(change) => [change]
    :free_garage => [:add_vacant(:garage)]
    :decline_all => List.filled(3, Action.decline(0))
    :lapse => [:pass(9), :pass(6)]
    :start_again(pick) => [:withdraw(:garage, pick), :apply(:garage, pick, none)]
    :excuse(pick) => [:excuse(pick)]
  }
}

test "refusals and rests agree with the model, however the households change" (turns: Turns) {
  set_time_limit(3m)
  partings = List.filled_by(4, i => Action.separate(i, 0, 0))
  actions = refusing + turns.flat_map(turn => turn.actions()) + partings
  with_server(() => compare_with_model(actions))
}
