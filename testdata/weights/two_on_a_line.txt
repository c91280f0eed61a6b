bias 1
2 3
