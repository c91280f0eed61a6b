2
-1
