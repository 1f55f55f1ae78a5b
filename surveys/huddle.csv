station,east,north,move_east,move_north,move_up,sigma_east,sigma_north,sigma_up
H1,-60,40,-0.0002,0.0001,0.0149,0.002,0.002,0.005
H2,70,30,0.0003,0.0001,0.0149,0.002,0.002,0.005
H3,0,-80,0.0000,-0.0003,0.0149,0.002,0.002,0.005
