eye,stack,tier,min_angle,max_angle,length_mm
04-low,04,2,35,50,2400
04-high,04,3,55,70,4600
02-low,02,2,35,50,2400
02-high,02,3,55,70,4600
01-low,01,2,35,50,2400
01-high,01,3,55,70,4600
03-low,03,2,35,50,2400
03-high,03,3,55,70,4600
