# the old model
bias 0.5
2
-1