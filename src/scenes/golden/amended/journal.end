
4190836250 356 6 1 15
