First Night
Duple improper contra

A1   (4) Neighbors balance
    (12) Neighbors swing

A2   (8) Larks allemande left 1 1/2
     (8) Partners swing

B1   (8) Long lines forward and back
     (8) Robins start a half hey

B2   (8) Robins chain
     (8) Star left once

> Progresses: each couple ends one place along, on the proper sides,
> with new neighbors.
