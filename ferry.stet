// A journey planner for island buses and ferries.

pub module

import ./core/live
import ./core/network { Network }
import ./core/timetable

pub type Timetable = timetable.Timetable
pub type Trip = timetable.Trip
pub type Call = timetable.Call
pub type WalkingLink = timetable.WalkingLink
pub type Update = live.Update
pub type Change = live.Change
pub type Delay = live.Delay
pub type Problem = timetable.Problem
pub type ProblemKind = timetable.ProblemKind

// A timetable and the latest news of its trips, ready to be searched.
pub type Planner { network: Network }

export fn Planner.new(schedule: Timetable) -> Planner fails Problem {
  Planner { network: Network.new(schedule) }
}

// Takes in a delay or a cancellation. An update that's refused changes nothing.
export fn Planner.apply(edit self, update: Update) fails Problem { @network.apply(update) }

// Returns the problem as a line of English.
export fn describe(problem: Problem) -> Text { "{problem}" }
