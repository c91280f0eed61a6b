# margin = 1 + a + b + c
bias 1
1
1
1
