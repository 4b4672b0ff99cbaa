action,hop,bandwidth_mhz,noise_figure_db,a_site,a_latitude,a_longitude,a_height_m,a_antenna,a_frequency_mhz,a_power_dbm,b_site,b_latitude,b_longitude,b_height_m,b_antenna,b_frequency_mhz,b_power_dbm
change,NEW,28,4,Westmoor,50.985,-2.100,140,dish-0.6m,7512,27,Church End,51.010,-1.920,160,dish-0.6m,,
withdraw,H3,,,,,,,,,,,,,,,,
