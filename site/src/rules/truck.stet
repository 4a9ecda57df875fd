// A plow truck, and which bridges will bear it.
import ./roads { Segment }
import ./units { Tons, Weight }

pub type TruckId = distinct Int

// `hopper` is the weight of the salt that it holds.
pub data Truck { name: Text, empty_weight: Weight, hopper: Weight, is_retired: Bool = false }

pub fn Truck.loaded_weight(self) -> Tons { @empty_weight + @hopper }

// A truck is judged with a full hopper, since on a night with no ice it spreads nothing on the way.
pub fn Truck.can_cross(self, segment: Segment) -> Bool {
  limit = segment.bridge_limit else return true
  @loaded_weight() <= limit
}
