
40746427 18800 30 2 5043
