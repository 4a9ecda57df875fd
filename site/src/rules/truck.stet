// A plow truck, and which bridges will bear it.
import ./roads { Segment }
import ./units { HeapWeight, Pounds, Tons, Weight, pounds_in }

pub type TruckId = distinct Int

// `hopper` is the weight of the salt that it holds.
pub data Truck { name: Text, empty_weight: Weight, hopper: Weight, is_retired: Bool = false }

// A truck as it leaves a shed, with a full hopper and its route's heap. Bridges judge it by that,
// since on a night with no ice it spreads nothing on the way.
pub data LoadedTruck { empty_weight: Weight, hopper: Weight, heap: HeapWeight }

pub fn Truck.loaded(self, heap: HeapWeight) -> LoadedTruck {
  claim result.empty_weight == @empty_weight and result.hopper == @hopper and result.heap == heap

  LoadedTruck { empty_weight: @empty_weight, hopper: @hopper, heap }
}

pub fn LoadedTruck.salt(self) -> Pounds { pounds_in(@hopper + @heap) }

pub fn LoadedTruck.weight(self) -> Tons { @empty_weight + @hopper + @heap }

pub fn LoadedTruck.can_cross(self, segment: Segment) -> Bool {
  limit = segment.bridge_limit else return true
  @weight() <= limit
}
