// A share of something, in whole percent.

pub type Percent = Int where 0 <= it <= 100
