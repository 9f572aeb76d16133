// What it costs the farm to process and ship each cut.
import ./measures { Cost }
import ./offer { Cut }
import ./unreadable { Unreadable }

pub type Costs { by_code: Map<Text, Cost> }

pub fn Costs.new() -> Costs { Costs { by_code: Map() } }

pub fn Costs.of_cut(self, cut: Cut) -> Cost { @by_code.get(cut.code) else 0 }

pub fn Costs.add(edit self, cut: Cut, cost: Cost) {
  if @by_code.has(cut.code) { fail Unreadable { reason: "{cut.code} already has a cost" } }
  @by_code[cut.code] = cost
}
