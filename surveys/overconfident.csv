station,east,north,move_east,move_north,move_up,sigma_east,sigma_north,sigma_up
SUMMIT,0,0,-0.0063,0.0088,0.0744,0.0008,0.0008,0.002
RIM,2000,500,0.0256,0.0090,0.0401,0.0008,0.0008,0.002
LAKE,-1500,1800,-0.0194,0.0164,0.0251,0.0008,0.0008,0.002
RIDGE,-2500,-1000,-0.0234,-0.0057,0.0165,0.0008,0.0008,0.002
FARM,900,-3200,0.0047,-0.0234,0.0118,0.0008,0.0008,0.002
PASS,4500,4000,0.0086,0.0081,0.0164,0.0008,0.0008,0.002
COAST,-5200,-4100,-0.0067,-0.0053,0.0094,0.0008,0.0008,0.002
MAST,300,3600,0.0004,0.0211,0.0109,0.0008,0.0008,0.002
