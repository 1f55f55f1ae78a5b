station,east,north,move_east,move_north,move_up,sigma_east,sigma_north,sigma_up
W1,-4600,500,-0.0104,0.0082,0.0196,0.003,0.003,0.007
W2,-3300,400,0.0102,0.0064,0.0191,0.003,0.003,0.007
W3,-4000,-800,-0.0007,-0.0128,0.0192,0.003,0.003,0.007
E1,4600,500,0.0104,0.0082,0.0196,0.003,0.003,0.007
E2,3300,400,-0.0102,0.0064,0.0191,0.003,0.003,0.007
E3,4000,-810,0.0007,-0.0128,0.0190,0.003,0.003,0.007
