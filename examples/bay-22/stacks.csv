stack,height
04,3
02,4
01,4
03,1
