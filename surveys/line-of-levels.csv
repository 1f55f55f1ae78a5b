scene,point,east,north,look_east,look_north,look_up,move,sigma
line,B1,-5438,-2536,0,0,1,0.005,0.001
line,B2,-4078,-1902,0,0,1,0.01,0.001
line,B3,-2719,-1268,0,0,1,0.02,0.001
line,B4,-1359,-634,0,0,1,0.043,0.001
line,B5,0,0,0,0,1,0.076,0.001
line,B6,1359,634,0,0,1,0.066,0.001
line,B7,2719,1268,0,0,1,0.033,0.001
line,B8,4078,1902,0,0,1,0.015,0.001
