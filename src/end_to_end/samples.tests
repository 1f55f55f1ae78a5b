// The files and options that several subjects' tests share.

pub const caldera: Str = embed "../../surveys/caldera.csv"
pub const twin_peaks: Str = embed "../../surveys/twin-peaks.csv"
pub const radar: Str = embed "../../surveys/radar.csv"
pub const huddle: Str = embed "../../surveys/huddle.csv"

pub const header =
  "station,east,north,move_east,move_north,move_up,sigma_east,sigma_north,sigma_up\n"

pub const scene_header = "scene,point,east,north,look_east,look_north,look_up,move,sigma\n"

pub const three_stations = header + """
  SUMMIT,0,0,-0.0063,0.0088,0.0744,0.002,0.002,0.005
  RIM,2000,500,0.0256,0.009,0.0401,0.002,0.002,0.005
  LAKE,-1500,1800,-0.0194,0.0164,0.0251,0.002,0.002,0.005

  """

pub const ascending = scene_header + """
  ascending,A1,0,0,-0.61,-0.11,0.78,0.0481,0.002
  ascending,A2,-2000,500,-0.61,-0.11,0.78,0.0262,0.002
  ascending,A3,1800,900,-0.61,-0.11,0.78,0.0044,0.002
  ascending,A4,500,-2500,-0.61,-0.11,0.78,0.0122,0.002
  ascending,A5,-700,2600,-0.61,-0.11,0.78,0.0037,0.002
  ascending,A6,-5000,-3000,-0.61,-0.11,0.78,-0.0027,0.004
  ascending,A7,5200,-1000,-0.61,-0.11,0.78,-0.0127,0.004

  """

pub const descending = scene_header + """
  descending,D1,400,-300,0.62,-0.11,0.78,0.0958,0.003
  descending,D2,-1700,-1200,0.62,-0.11,0.78,0.0377,0.003
  descending,D3,2300,-400,0.62,-0.11,0.78,0.0736,0.003
  descending,D4,100,2100,0.62,-0.11,0.78,0.0522,0.003
  descending,D5,4800,3500,0.62,-0.11,0.78,0.0405,0.003
  descending,D6,-4500,2000,0.62,-0.11,0.78,0.0326,0.003

  """

pub const narrow = "--east -500:1000 --north -1000:500 --depth 1500:4000 --volume 1e5:1e7"
