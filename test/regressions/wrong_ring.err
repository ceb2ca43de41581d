<stdin>:5:1: refused `f0`, `f1`, `f2`, `f3`: no argument shrinks in every recursive call
<stdin>:15:15:   argument 1 of `f0`: `f0 (Next k)` passes `Next k`, which isn't a direct part of any argument of `f3`
<stdin>:15:15:   argument 1 of `f1`: `f0 (Next k)` passes `Next k`, which isn't a direct part of any argument of `f3`
<stdin>:15:15:   argument 1 of `f2`: `f0 (Next k)` passes `Next k`, which isn't a direct part of any argument of `f3`
<stdin>:15:15:   argument 1 of `f3`: `f0 (Next k)` passes `Next k`, which isn't a direct part of `Next k`
