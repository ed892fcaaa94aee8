// Finds the best route to every destination at every exchange rate between two edge costs.

pub module

import ./src/cost
import ./src/network
import ./src/problem
import ./src/rate

pub type Problem = problem.Problem
pub type Amount = rate.Amount
pub type Positive = rate.Positive
pub type Rate = rate.Rate
pub type Interval = rate.Interval
pub type Cost = cost.Cost
pub type Fraction = cost.Fraction
pub type Edge = network.Edge
