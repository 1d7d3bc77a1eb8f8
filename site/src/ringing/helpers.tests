import random
import ./atlas
import ./conductor { Conductor }
import ./order { Door, Order, home }

// The orders that are met on going through these doors from home, which isn't itself included.
pub fn walk(doors: [Door]) -> List<Order> {
  var orders = List<Order>()
  for door in doors { orders.push((orders.last() else home).through(door)) }
  orders
}

pub fn compose(seed: Int, planned_length: Int) -> List<Order> {
  var conductor = Conductor(seed, planned_length)
  while not conductor.touch.is_home() { _ = conductor.compose_scene() }
  conductor.touch.settled()
}

pub fn composed_to(frame: Int, seed: Int, planned_length: Int) -> Conductor {
  var conductor = Conductor(seed, planned_length)
  while conductor.touch.settled_count <= frame { _ = conductor.compose_scene() }
  conductor
}

// Composes the rest of the piece, which mustn't need the reserve.
pub fn finish(take conductor: Conductor) -> List<Order> {
  while not conductor.touch.is_home() { expect conductor.compose_scene().kept is not none }
  expect_true_piece(conductor.touch.settled().map(order => order.digits()))
  conductor.touch.settled()
}

// The conductor as he stood before a scene, and any request that he had just accepted.
pub data Turn { conductor: Conductor, accepted: Order? }

// Composes up to frame `until` or home, which mustn't need the reserve. Before each scene, if he
// owes no request, there's a `chance` that he's asked for an unused order of the `choices`.
pub fn heckle(
  edit conductor: Conductor,
  choices: [Order],
  chance: F64,
  edit rng: random.Rng,
  until: Int = 720,
) -> List<Turn> {
  var turns = List<Turn>()
  while conductor.touch.settled_count < until and not conductor.touch.is_home() {
    frames = copy conductor.touch.settled()
    var accepted: Order? = none
    if rng.chance(chance)
        and conductor.touch.promised.all(order => frames.has(order))
        and rng.choice(choices.filter(order => not frames.has(order))) is some(order)
        and conductor.take_request(order) {
      accepted = order
    }

    turns.push(Turn { conductor, accepted })
    expect conductor.compose_scene().kept is not none
  }

  turns
}

pub fn all_orders() -> List<Order> { atlas.within_reach(home, []) }

pub fn named(digits: Str) -> Order { Order.parse(digits) else panic("no such order") }

pub fn written(orders: [Order]) -> Text { orders.map(order => order.digits()).join(" ") }

// Checks a finished piece against the brief by its digits alone, with none of the page's code.
pub fn expect_true_piece(rows: [Text]) {
  expect rows.size > 2 and rows[0] == "123456" and rows[rows.size - 1] == "123456"
  expect Set.of(rows).size == rows.size - 1
  for at in 1..rows.size {
    expect rows[at].bytes.sorted() == "123456".bytes
    for place, bell in rows[at].bytes {
      expect rows[at - 1].bytes[max(place - 1, 0)..min(place + 2, 6)].has(bell)
    }
  }
}

// The fewest changes in which `frames` can get home, ringing `owed` on the way. It tries every path
// of each length in turn, with none of the page's searches.
pub fn fewest_changes_home(frames: [Order], owed: Order?) -> Int {
  rung = Set.of(frames)
  to_home = changes_to(home, rung)
  to_owed = changes_to(owed else home, rung)
  var trial = Trial { rung, owed: owed else home, to_home, to_owed }
  for changes in 1..=720 {
    if trial.gets_home(frames[frames.size - 1], changes) { return changes }
  }

  panic("there's no way home")
}

data Trial { rung: Set<Order>, owed: Order, to_home: Map<Order, Int>, to_owed: Map<Order, Int> }

fn Trial.gets_home(edit self, here: Order, changes: Int) -> Bool {
  for next in here.neighbors() {
    if next == home and changes == 1 and @rung.has(@owed) { return true }
    if @rung.has(next) or not @might_get_home(next, changes - 1) { continue }
    @rung.add(next)
    is_found = @gets_home(next, changes - 1)
    _ = @rung.swap_remove(next)
    if is_found { return true }
  }

  false
}

// It's no use going on if he couldn't even do it by crossing his own path.
fn Trial.might_get_home(self, here: Order, changes: Int) -> Bool {
  if @rung.has(@owed) { return @to_home.get(here) is some(far) and far <= changes }
  @to_owed.get(here) is some(out) and @to_home.get(@owed) is some(back) and out + back <= changes
}

fn changes_to(goal: Order, rung: Set<Order>) -> Map<Order, Int> {
  var found = Map<Order, Int>(), edge: List<Order> = [goal], changes = 0
  while not edge.is_empty() {
    for order in edge { found[order] = changes }
    beyond = Set.of(edge.flat_map(order => order.neighbors()))
    edge = beyond.keys().filter(next => not rung.has(next) and not found.has(next))
    changes += 1
  }

  found
}

// A map that's small enough to try every path: `size` unused orders, drawn from those near home.
pub fn small_map(seed: Int, size: Size) -> List<Order> {
  var rng = random.new(seed)
  rng.sample(atlas.huddle([home], [], 48, edit rng)[1..], size)
}

// What's blocked on a small map, which is all but its unused orders and home.
pub fn all_but(unused: [Order]) -> List<Order> {
  all_orders().filter(order => order != home and not unused.has(order))
}

// Every way home through `unused`, with none of the page's searches. Each has its start, and not
// home, so it has as many orders as changes.
pub fn every_way_home(start: Order, unused: [Order]) -> List<List<Order>> {
  var path: List<Order> = [start], ways = List<List<Order>>()
  explore(edit path, unused, edit ways)
  ways
}

fn explore(edit path: List<Order>, unused: [Order], edit ways: List<List<Order>>) {
  for next in path[path.size - 1].neighbors() {
    if next == home { ways.push(path) }
    if path.has(next) or not unused.has(next) { continue }
    path.push(next)
    explore(edit path, unused, edit ways)
    _ = path.pop()
  }
}

// The orders that lie on any of those ways.
pub fn on_a_way_home(start: Order, unused: [Order]) -> Set<Order> {
  Set.of(every_way_home(start, unused).flat_map(way => copy way))
}
