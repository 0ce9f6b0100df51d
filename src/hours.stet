// Hours, and windows of them.

// Hours are counted from 0, when the gauges are switched on.
pub type Hour = Int

pub data Window { first: Hour, last: Hour }

// This includes the hours before 0, so that the river is already flowing when a run starts.
pub const all_hours = Window { first: Int.min_value(), last: Int.max_value() }

pub fn Window.has(self, hour: Hour) -> Bool { @first <= hour <= @last }
