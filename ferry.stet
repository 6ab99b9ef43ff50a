// A journey planner for island buses and ferries.

pub module

import ./core/network { Network }
import ./core/timetable

pub type Timetable = timetable.Timetable
pub type Trip = timetable.Trip
pub type Call = timetable.Call
pub type WalkingLink = timetable.WalkingLink
pub type Problem = timetable.Problem
pub type ProblemKind = timetable.ProblemKind

// A timetable, ready to be searched.
pub type Planner { network: Network }

export fn Planner.new(schedule: Timetable) -> Planner fails Problem {
  Planner { network: Network.new(schedule) }
}

// Returns the problem as a line of English.
export fn describe(problem: Problem) -> Text { "{problem}" }
