
981290430 10200 7 3 8602
