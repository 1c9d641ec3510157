
1824182327 369 5 1 15
