// What settlements produce and trade.
pub type Good = ore | ice | grain | spice
