# Lost Block Finder

A leak checker for a simulated memory image. So far it reads and checks its inputs.
