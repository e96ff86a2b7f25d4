// What settlements produce and trade.
pub type Good = ore | ice | grain | spice

pub type Effect = harvest | storage | fleet | drive

// Only a settlement that harvests `good` can invent it, for `cost` of that good. Others must trade.
pub table Invention | good: Good | cost: Size | effect: Effect {
  robotics          | :ore       | 20         | :harvest
  shipyards         | :ore       | 60         | :fleet
  fusion            | :ore       | 150        | :drive
  cryonics          | :ice       | 20         | :storage
  ramjets           | :ice       | 60         | :drive
  terraforming      | :ice       | 150        | :harvest
  genetics          | :grain     | 20         | :harvest
  canning           | :grain     | 60         | :storage
  hibernation       | :grain     | 150        | :fleet
  astrogation       | :spice     | 20         | :fleet
  lightsails        | :spice     | 60         | :drive
  alchemy           | :spice     | 150        | :storage
}

pub data Stock { ore: Size = 0, ice: Size = 0, grain: Size = 0, spice: Size = 0 }

pub fn Stock.amount(self, good: Good) -> Size {
  match good {
    :ore => @ore
    :ice => @ice
    :grain => @grain
    :spice => @spice
  }
}

// A negative change takes goods out.
pub fn Stock.adjust(edit self, good: Good, change: Int) {
  require @amount(good) + change >= 0
  claim every other: Good {
    @amount(other) == (old self).amount(other) + if other == good { change } else { 0 }
  }

  match good {
    :ore => @ore += change
    :ice => @ice += change
    :grain => @grain += change
    :spice => @spice += change
  }
}
