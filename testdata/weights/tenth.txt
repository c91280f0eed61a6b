# margin = -1 + 0.1a
bias -1
0.1
