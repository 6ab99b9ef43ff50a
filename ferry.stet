// A journey planner for island buses and ferries.

pub module
