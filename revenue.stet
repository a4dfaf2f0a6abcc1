// Reworks a contract's revenue schedule when the contract is modified. Start with `Contract`, or
// with `History` to replay a whole case file. These are all the names that other projects can use.

pub module

import ./src/allocation
import ./src/contract
import ./src/history
import ./src/money
import ./src/policy
import ./src/positions
import ./src/schedule
import ./src/terms

// Amounts.
pub type Money = money.Money
pub type Price = money.Price
pub type PriceChange = money.PriceChange
pub type StandalonePrice = terms.StandalonePrice

// What a controller says about a contract.
pub type Terms = terms.Terms
pub type Name = terms.Name
pub type Promise = terms.Promise
pub type PromiseKind = terms.PromiseKind
pub type Progress = terms.Progress
pub type UnitCount = terms.UnitCount
pub type Modification = terms.Modification
pub type Revision = terms.Revision
pub type Update = terms.Update
pub type Timetable = terms.Timetable
pub type Actual = terms.Actual

// The company's policy table, and what it asks about.
pub type Policy = policy.Policy
pub type Percent = policy.Percent
pub type Tolerance = policy.Tolerance
pub type Row = policy.Row
pub type Treatment = policy.Treatment
pub type Obstacle = policy.Obstacle
pub type Facts = policy.Facts
pub type Scope = policy.Scope
pub type Pricing = policy.Pricing
pub type Remaining = policy.Remaining

// A contract, and what a modification or an update does to it.
pub type Contract = contract.Contract
pub type Obligation = positions.Obligation
pub type Past = allocation.Past
pub type Schedule = schedule.Schedule
pub type MonthTotal = schedule.MonthTotal
pub type Line = allocation.Line
pub type LineKind = allocation.LineKind
pub type Outcome = contract.Outcome
pub type Updated = contract.Updated
pub type Share = allocation.Share
pub type Problem = terms.Problem

// A contract's whole case file.
pub type History = history.History
pub type Change = history.Change
pub type Replay = history.Replay
pub type Step = history.Step
pub type Effect = history.Effect
pub type Refusal = history.Refusal
