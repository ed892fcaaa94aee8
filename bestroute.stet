// Finds the best route to every destination at every exchange rate between two edge costs.

pub module
