# flashqueue
A persistent queue on simulated flash, which holds a milking parlour's unsent reports through power cuts and lost connections.
