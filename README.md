# ferry

A journey planner for island buses and ferries, written in Stet for a Go service to call.
