// Inputs that several modules' tests share.

pub const header = "hop,bandwidth_mhz,noise_figure_db,"
  + "a_site,a_latitude,a_longitude,a_height_m,a_antenna,a_frequency_mhz,a_power_dbm,"
  + "b_site,b_latitude,b_longitude,b_height_m,b_antenna,b_frequency_mhz,b_power_dbm"

pub fn hop_csv(rows: [Str]) -> Text { "{header}\n{rows.join("\n")}\n" }
