// Learns how long each kind of job takes, and places a limited number of status checks where they
// shorten the wait the most.

pub module

import ./src/evidence
import ./src/limits

pub type Limits = limits.Limits
pub type Impossible = limits.Impossible
pub type Evidence = evidence.Evidence
pub type Status = evidence.Status
pub type BadReport = evidence.BadReport
