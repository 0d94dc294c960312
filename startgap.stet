// A Start-Gap wear leveller for a simulated persistent memory.

pub module

import ./rotation

pub type LineCount = rotation.LineCount
pub type Rotation = rotation.Rotation
