// Numeric arrays whose arithmetic lines up axes by name and entries by label.

pub module

import ./numbers

// A number that can be added and subtracted: any integer, float or Decimal, or a `big.Integer`.
pub trait Amount = numbers.Amount

// An Amount that can be multiplied by another of its type, which a Decimal can't.
pub trait Factor = numbers.Factor

// An Amount that can be divided by another of its type, which a Decimal can't.
pub trait Divisible = numbers.Divisible
