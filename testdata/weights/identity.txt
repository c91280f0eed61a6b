bias 0
1
