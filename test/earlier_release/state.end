
2534211859 19334 10 4 16036
