
93533912 482 5 1 15
5
