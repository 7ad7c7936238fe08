// Who may see and do what. An export that takes `Staff` is only for planners.
import ./roles { Role }

pub fn is_planner(rank: Int) -> Bool { rank >= Role.planner.rank() }
