// Two villagers whose random worlds answer alike, so that a test shows just how the two differ.

import /src/tree { Tree }
import /src/world { Status, World }
import /villagers { Villager }
import ./sketch { Rewrite }
import ./worlds { Call, Cause, Worlds }

with World = Worlds.new()

// What a villager did in a tick.
pub data Tick { status: Status, calls: List<Call> }

// `ids` has the first one's id and then the second's, and `node_ids` says where each node of the
// first one's tree is in the second's.
pub data Twins { first: Villager, second: Villager, ids: [Int; 2], node_ids: List<Size> }

// The first follows the tree, and the second its rewrite.
pub fn Twins.new(seed: Int, cause: Cause, tree: Tree, rewrite: Rewrite) -> Twins {
  ids = [World.add(seed, cause), World.add(seed, cause)]
  Twins {
    first: Villager.new(ids[0], tree),
    second: Villager.new(ids[1], rewrite.tree),
    ids,
    node_ids: rewrite.node_ids,
  }
}

pub fn Twins.flip_a_fact(self) {
  for id in @ids { World.flip_a_fact(id) }
}

// Ticks both. In all the calls, an action has the id that it has in the second one's tree.
pub fn Twins.tick(edit self) -> (Tick, Tick) {
  (first, second) = (@first.tick(), @second.tick())
  calls = World.take_calls(@ids[0]).map(call => Call { ..call, action: @node_ids[call.action] })
  (Tick { status: first, calls }, Tick { status: second, calls: World.take_calls(@ids[1]) })
}

pub fn Twins.expect_same_tick(edit self) {
  (first, second) = @tick()
  expect first == second
}
