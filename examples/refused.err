<stdin>:5:1: refused `ack`: no argument shrinks in every recursive call
<stdin>:8:32:   argument 1 of `ack`: `ack (Succ m) n` passes `Succ m`, which isn't a direct part of `Succ m`
<stdin>:7:21:   argument 2 of `ack`: `ack m 1` passes `1`, which isn't a direct part of `Zero`
<stdin>:10:1: refused `half`: no argument shrinks in every recursive call
<stdin>:11:30:   argument 1 of `half`: `half n` passes `n`, which isn't a direct part of `Succ (Succ n)`
<stdin>:14:9: skipped this example: `half` was refused
