# Plant Genome Strand Map

A command that draws plant varieties as strands threading through shared segments of DNA.
