// How soon the county promises to clear each class of road, and how long salt takes to load.
import ./roads { Priority }

// In minutes after the trucks leave.
pub type Target = Int where 1 <= it <= 1440, "Give a target from 1 to 1,440 minutes."

// In minutes a ton.
pub type LoadingTime = Int where 0 <= it <= 30, "Give a loading time from 0 to 30 minutes."

pub data Timing {
  emergency: Target = 60,
  arterial: Target = 90,
  collector: Target = 120,
  local: Target = 180,
  loading: LoadingTime = 2,
}

pub fn Timing.target(self, priority: Priority) -> Target {
  match priority {
    :emergency => @emergency
    :arterial => @arterial
    :collector => @collector
    :local => @local
  }
}
