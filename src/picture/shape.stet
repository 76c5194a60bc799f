// A PNG's width and height are in this range.
pub type Side = Int where 1 <= it < 1 << 31

pub data Shape { width: Side, height: Side }
