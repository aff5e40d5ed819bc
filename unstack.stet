// Turns a grid with several tiers of row and column headings into plain records.

pub module
