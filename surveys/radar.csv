scene,point,east,north,look_east,look_north,look_up,move,sigma
ascending,A1,-4500,4500,-0.61,-0.11,0.78,-0.0088,0.002
ascending,A2,-1500,4500,-0.61,-0.11,0.78,-0.0044,0.002
ascending,A3,1500,4500,-0.61,-0.11,0.78,-0.0080,0.002
ascending,A4,4500,4500,-0.61,-0.11,0.78,-0.0148,0.002
ascending,A5,-4500,1500,-0.61,-0.11,0.78,-0.0024,0.002
ascending,A6,-1500,1500,-0.61,-0.11,0.78,0.0192,0.002
ascending,A7,1500,1500,-0.61,-0.11,0.78,0.0033,0.002
ascending,A8,4500,1500,-0.61,-0.11,0.78,-0.0126,0.002
ascending,A9,-4500,-1500,-0.61,-0.11,0.78,-0.0005,0.002
ascending,A10,-1500,-1500,-0.61,-0.11,0.78,0.0262,0.002
ascending,A11,1500,-1500,-0.61,-0.11,0.78,0.0120,0.002
ascending,A12,4500,-1500,-0.61,-0.11,0.78,-0.0128,0.002
ascending,A13,-4500,-4500,-0.61,-0.11,0.78,-0.0012,0.002
ascending,A14,-1500,-4500,-0.61,-0.11,0.78,0.0013,0.002
ascending,A15,1500,-4500,-0.61,-0.11,0.78,-0.0062,0.002
ascending,A16,4500,-4500,-0.61,-0.11,0.78,-0.0128,0.002
descending,D1,-4500,4500,0.62,-0.11,0.78,0.0341,0.002
descending,D2,-1500,4500,0.62,-0.11,0.78,0.0313,0.002
descending,D3,1500,4500,0.62,-0.11,0.78,0.0358,0.002
descending,D4,4500,4500,0.62,-0.11,0.78,0.0349,0.002
descending,D5,-4500,1500,0.62,-0.11,0.78,0.0280,0.002
descending,D6,-1500,1500,0.62,-0.11,0.78,0.0384,0.002
descending,D7,1500,1500,0.62,-0.11,0.78,0.0651,0.002
descending,D8,4500,1500,0.62,-0.11,0.78,0.0459,0.002
descending,D9,-4500,-1500,0.62,-0.11,0.78,0.0291,0.002
descending,D10,-1500,-1500,0.62,-0.11,0.78,0.0449,0.002
descending,D11,1500,-1500,0.62,-0.11,0.78,0.0803,0.002
descending,D12,4500,-1500,0.62,-0.11,0.78,0.0488,0.002
descending,D13,-4500,-4500,0.62,-0.11,0.78,0.0266,0.002
descending,D14,-1500,-4500,0.62,-0.11,0.78,0.0366,0.002
descending,D15,1500,-4500,0.62,-0.11,0.78,0.0394,0.002
descending,D16,4500,-4500,0.62,-0.11,0.78,0.0394,0.002
