# Lost Block Finder

A leak checker for a simulated memory image. So far it counts the blocks in each class.
