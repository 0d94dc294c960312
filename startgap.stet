// A Start-Gap wear leveller for a simulated persistent memory.

pub module

import ./memory
import ./rotation

pub type Count = memory.Count

pub type Endurance = memory.Endurance
pub type Memory<Line: Plain> = memory.Memory<Line>
pub type WornOut = memory.WornOut
pub type LineCount = rotation.LineCount
pub type Rotation = rotation.Rotation
