// Draws pairs that are absent from a sparse relation, uniformly or by popularity, as negative
// examples for a link predictor.
//
//     relation = Relation.new(items, known, held_out)
//     pool = Pool.new(relation, Rules { weighting: :popularity })
//     var rng = random.new(seed)
//     samples = pool.draw([Request { member: 7, count: 100 }], () => rng.next())

pub module

must only panic explicitly

import ./internal/bits
import ./internal/items
import ./internal/pool
import ./internal/relation
import ./internal/request
import ./internal/sample

// Something that a member can be paired with, and its weight, type and dates.
pub type Item = items.Item

// An item's first or last day, which is `:on(date)` or `:no_limit`.
pub type DayLimit = items.DayLimit

// The ids of a member and an item.
pub type Pair = relation.Pair

// The items, and the pairs that must never be drawn.
pub type Relation = relation.Relation

// Whether draws are uniform or by popularity.
pub type Weighting = items.Weighting

// The allowed types, which are `:only(set)` or `:all`.
pub type Kinds = items.Kinds

// The weighting, the allowed types and the day.
pub type Rules = items.Rules

// A relation under one set of rules, ready to draw from.
pub type Pool = pool.Pool

// A number of pairs, which can't be negative.
pub type Count = request.Count

// A member, how many pairs it should get, and optionally its own day, types and items to keep.
pub type Request = request.Request

// A request's day, which is `:on(date)` or `:from_pool`.
pub type RequestDay = request.RequestDay

// A request's types, which are `:only(set)` or `:from_pool`.
pub type RequestKinds = request.RequestKinds

// The draws for one request, and its shortfall.
pub type Sample = sample.Sample

// An absent pair and its chance.
pub type Draw = sample.Draw

// An exact fraction.
pub type Chance = sample.Chance

// How `Relation.new` fails.
pub type BadData = relation.BadData

// How `Pool.new` fails.
pub type DayNeeded = items.DayNeeded

// How `Pool.draw` fails if the pool needs a day from every request, and one has none.
pub type UndatedRequest = request.UndatedRequest

// How it fails if a request keeps an id that isn't among the items.
pub type UnknownKeptItem = request.UnknownKeptItem

// How else it fails, apart from passing on a failure of the source of bits.
pub type StuckBits = bits.StuckBits
