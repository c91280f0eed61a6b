# margin = 0.5 + 2a - b
bias 0.5

2
-1
