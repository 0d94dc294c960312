#!/bin/sh
# Runs test/release.sh with many kinds of line. Run it from the project's top.
kinds='<Bool>(false)
<i128>(0)
<F32>(0.0)
<Die>(1)
<Bool??>(none)
<Door>(:shut)
<(u8, Char)>((0, Char(0)))
<Empty>(Empty {})
<Gate>(Gate {})
<[u8; 4096]>([0; 4096])'

types='pub type Die = Int where 1 <= it <= 6
pub type Door = shut | open(u8)
pub data Empty {}
pub data Gate { door: Door = :shut, rates: [F64; 3] = [0.0; 3], from: Int = 0, to: Int = 0 }
  where from <= to'

exec test/release.sh "$kinds" "$types"
