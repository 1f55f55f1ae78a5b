scene,point,east,north,look_east,look_north,look_up,move,sigma
gps east,SUMMIT,0,0,1,0,0,-0.0063,0.002
gps north,SUMMIT,0,0,0,1,0,0.0088,0.002
gps up,SUMMIT,0,0,0,0,1,0.0744,0.005
gps east,RIM,2000,500,1,0,0,0.0256,0.002
gps north,RIM,2000,500,0,1,0,0.0090,0.002
gps up,RIM,2000,500,0,0,1,0.0401,0.005
gps east,LAKE,-1500,1800,1,0,0,-0.0194,0.002
gps north,LAKE,-1500,1800,0,1,0,0.0164,0.002
gps up,LAKE,-1500,1800,0,0,1,0.0251,0.005
gps east,RIDGE,-2500,-1000,1,0,0,-0.0234,0.002
gps north,RIDGE,-2500,-1000,0,1,0,-0.0057,0.002
gps up,RIDGE,-2500,-1000,0,0,1,0.0165,0.005
gps east,FARM,900,-3200,1,0,0,0.0047,0.002
gps north,FARM,900,-3200,0,1,0,-0.0234,0.002
gps up,FARM,900,-3200,0,0,1,0.0118,0.005
gps east,PASS,4500,4000,1,0,0,0.0086,0.002
gps north,PASS,4500,4000,0,1,0,0.0081,0.002
gps up,PASS,4500,4000,0,0,1,0.0164,0.005
gps east,COAST,-5200,-4100,1,0,0,-0.0067,0.002
gps north,COAST,-5200,-4100,0,1,0,-0.0053,0.002
gps up,COAST,-5200,-4100,0,0,1,0.0094,0.005
gps east,MAST,300,3600,1,0,0,0.0004,0.002
gps north,MAST,300,3600,0,1,0,0.0211,0.002
gps up,MAST,300,3600,0,0,1,0.0109,0.005
