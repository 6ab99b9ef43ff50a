// A journey planner for island buses and ferries. core/planner.stet has the calls, and this file
// names the types that they take and return.

pub module

import ./core/aboard
import ./core/itinerary
import ./core/journey
import ./core/live
import ./core/planner
import ./core/query
import ./core/timetable

pub type Planner = planner.Planner

pub type Timetable = timetable.Timetable
pub type Trip = timetable.Trip
pub type Call = timetable.Call
pub type WalkingLink = timetable.WalkingLink

pub type Update = live.Update
pub type Change = live.Change
pub type Delay = live.Delay

pub type Query = query.Query
pub type Origin = query.Origin
pub type Aboard = aboard.Aboard

pub type Journey = journey.Journey
pub type Connection = journey.Connection
pub type Itinerary = itinerary.Itinerary
pub type Leg = itinerary.Leg
pub type Ride = itinerary.Ride

pub type Problem = timetable.Problem
pub type ProblemKind = timetable.ProblemKind

// Returns the problem as a line of English.
export fn describe(problem: Problem) -> Text { "{problem}" }
