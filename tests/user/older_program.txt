true true Arrival { since_higher: none, since_lower: none }
true false Arrival { since_higher: none, since_lower: some(3s) }
the reading is older than the one before it
