# Lost Block Finder

A leak checker for a simulated memory image.
