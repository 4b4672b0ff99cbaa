// Inputs that several modules' tests share.
import system { FakeDisk }
import ./hop_file
import ./hops { Link }

pub const header = "hop,bandwidth_mhz,noise_figure_db,"
  + "a_site,a_latitude,a_longitude,a_height_m,a_antenna,a_frequency_mhz,a_power_dbm,"
  + "b_site,b_latitude,b_longitude,b_height_m,b_antenna,b_frequency_mhz,b_power_dbm"

pub fn hop_csv(rows: [Str]) -> Text { "{header}\n{rows.join("\n")}\n" }

// Its discrimination is easy to work out by hand: 3 dB a degree up to 10 degrees, and 60 dB
// from 70.
pub const dish = "GAIN 40\n0 0\n10 30\n70 60\n180 60\n"

// Its discrimination is 1 dB for every 6 degrees.
pub const horn = "GAIN 20\n0 0\n180 30\n"

// V's receiver is at 0, 0 and points west. Its noise is -95.50 dBm.
pub const victim_row = "V,28,4,West,0,-0.1,50,dish,7000,20,Hub,0,0,50,dish,,"

// The transmitter is `degrees` north of V's receiver, and points away from it. From 0.1 degrees,
// that's 130.22 dB of path loss, -10 dBi from a horn and -20 dBi from V's dish. So its I/N is 0.17
// at 57 dBm, 0.34 at 60 dBm and 34 at 80 dBm. An I/N of 0.26 is 1 dB.
pub fn northern(id: Str, power_dbm: Int, model: Str = "horn", degrees: F64 = 0.1) -> Text {
  "{id},28,4,Near,{degrees},0,50,{model},7000,{power_dbm},Far,{degrees + 0.001},0,50,horn,,"
}

pub fn links_of(rows: [Str]) -> List<Link> {
  hop_file.parse(hop_csv(rows)).flat_map(hop => hop.links())
}

pub fn disk_with_patterns() -> FakeDisk {
  var disk = FakeDisk.new()
  disk.files["patterns/dish.pat"] = copy dish.bytes
  disk.files["patterns/horn.pat"] = copy horn.bytes
  disk
}

// Each row begins with its action.
pub fn proposal_csv(rows: [Str]) -> Text { "action,{hop_csv(rows)}" }

pub fn withdrawal(id: Str) -> Text { "withdraw,{id}{",".repeat(16)}" }
