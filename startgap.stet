// A Start-Gap wear leveller for a simulated persistent memory.

pub module
