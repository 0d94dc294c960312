#!/bin/sh
# Runs test/release.sh with many kinds of line, whose types are declared there. Run it from the
# project's top.
exec test/release.sh '<Bool>(false)
<i128>(0)
<F32>(0.0)
<Die>(1)
<Bool??>(none)
<Door>(:shut)
<(u8, Char)>((0, Char(0)))
<Empty>(Empty {})
<Gate>(Gate {})
<[u8; 4096]>([0; 4096])'
