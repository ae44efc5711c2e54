// A map with a wanted side and an observed side for every key, which keeps live lists of what is
// missing, surplus, different and settled.

pub module

import ./comparison

pub type Observed<V> = comparison.Observed<V>
pub type Status = comparison.Status
