
















































83445518 #2 79

2442324879 0 
