// Works out which weighted-sum check digit schemes fit a set of known good identifiers, and says
// what further example would separate them.

pub module

import ./scheme

pub type Multiplier = scheme.Multiplier

pub type Modulus = scheme.Modulus

pub type Remainder = scheme.Remainder

pub type Scheme = scheme.Scheme
pub type Term = scheme.Term
pub type Direction = scheme.Direction
pub type CheckTable = scheme.CheckTable
