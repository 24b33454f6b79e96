// Runs test/dated_scale.stet against all 7,300 pools, which takes minutes. To run it:
//
//     stet build slow/every_group.stet -o tmp/every_group && tmp/every_group

import /test/dated_scale { evaluate }

fn main() { evaluate(1) }
