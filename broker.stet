// A memory broker that lends spare pages to running threads and asks for them back.

pub module

import ./core/costs

pub type Cost = costs.Cost
pub type CostTable = costs.CostTable
pub type NotLarger = costs.NotLarger
