bias 1
2
nan
