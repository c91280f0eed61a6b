bias 1
