// A machine may have several faults, and so several breakdowns at once.
