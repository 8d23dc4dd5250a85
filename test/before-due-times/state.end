
755525434 2769 10 2 2285
