// Numbers with a rule. Each message is what a user reads when a cell or an option breaks it.

pub type Finite = F64 where it.is_finite(), "must be a finite number"
pub type Positive = F64 where it > 0.0 and it.is_finite(), "must be above zero"
