# codon-thread
Spreads genes out to match an alignment of their proteins, and then removes poorly filled columns
without breaking a codon.
