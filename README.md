# startgap

A Start-Gap wear leveller for a simulated persistent memory. SPEC.md describes it.
