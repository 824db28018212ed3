// Finds the smallest sets of causes that explain some symptoms, from a table of what each cause
// produces and hides.

pub module

import ./src/causes
import ./src/evidence
import ./src/explanation

pub type Cause = causes.Cause
pub type Table = causes.Table
pub type TableError = causes.TableError

pub type Evidence = evidence.Evidence
pub type Status = evidence.Status

pub type Explanation = explanation.Explanation
pub type Role = explanation.Role
