hop,bandwidth_mhz,noise_figure_db,a_site,a_latitude,a_longitude,a_height_m,a_antenna,a_frequency_mhz,a_power_dbm,b_site,b_latitude,b_longitude,b_height_m,b_antenna,b_frequency_mhz,b_power_dbm
H1,28,4,Millbrook,51.000,-2.000,180,dish-1.8m,7442,24,Beacon Hill,51.020,-1.700,260,dish-1.8m,7596,24
H2,28,4,Oakfield,51.150,-2.050,150,dish-0.6m,7442,20,Longdown,51.160,-1.850,210,dish-0.6m,7596,20
H3,14,5,Castle Farm,50.900,-1.900,120,dish-0.6m,7477,18,Quarry,50.850,-1.750,170,dish-1.8m,7631,18
NEW,28,4,Westmoor,50.985,-2.100,140,dish-0.6m,7456,27,Church End,51.010,-1.920,160,dish-0.6m,,
