// Inputs that several modules' tests share.
import system { FakeDisk }
import ./hop_file
import ./hops { Link }

pub const header = "hop,bandwidth_mhz,noise_figure_db,"
  + "a_site,a_latitude,a_longitude,a_height_m,a_antenna,a_frequency_mhz,a_power_dbm,"
  + "b_site,b_latitude,b_longitude,b_height_m,b_antenna,b_frequency_mhz,b_power_dbm"

pub fn hop_csv(rows: [Str]) -> Text { "{header}\n{rows.join("\n")}\n" }

// Its discrimination is easy to work out by hand: 3 dB a degree up to 10 degrees, and 60 dB
// from 70.
pub const dish = "GAIN 40\n0 0\n10 30\n70 60\n180 60\n"

// Its discrimination is 1 dB for every 6 degrees.
pub const horn = "GAIN 20\n0 0\n180 30\n"

// V's receiver is at 0, 0 and points west. Its noise is -95.50 dBm.
pub const victim_row = "V,28,4,West,0,-0.1,50,dish,7000,20,Hub,0,0,50,dish,,"

// The transmitter is `degrees` north of V's receiver, and points away from it. From 0.1 degrees,
// that's 130.22 dB of path loss, -10 dBi from a horn and -20 dBi from V's dish. So its I/N is 0.17
// at 57 dBm, 0.34 at 60 dBm and 34 at 80 dBm. An I/N of 0.26 is 1 dB.
pub fn northern(id: Str, power_dbm: Int, model: Str = "horn", degrees: F64 = 0.1) -> Text {
  "{id},28,4,Near,{degrees},0,50,{model},7000,{power_dbm},Far,{degrees + 0.001},0,50,horn,,"
}

// The first two are on one line and point the same way, so Behind's transmitter reaches Ahead's
// receiver almost on both axes: 20 dBm, plus 60 dBi, less 139.82 dB for 33.4 km. The Earth's curve
// puts each end 0.1 degrees off, which takes away another 0.32 dB.
pub const ahead = "Ahead,28,4,C,0,0.2,50,dish,7000,20,D,0,0.3,50,dish,,"
pub const behind = "Behind,28,4,A,0,0,50,horn,7000,20,B,0,0.1,50,horn,,"
pub const no_pattern = "Odd,28,4,E,1,0,50,yagi,7000,20,F,1,0.1,50,dish,,"

// The hops in example/, of which NEW and H1 degrade each other by more than 25 dB.
pub const h1 = "H1,28,4,Millbrook,51.000,-2.000,180,dish-1.8m,7442,24,"
  + "Beacon Hill,51.020,-1.700,260,dish-1.8m,7596,24"

pub const h2 = "H2,28,4,Oakfield,51.150,-2.050,150,dish-0.6m,7442,20,"
  + "Longdown,51.160,-1.850,210,dish-0.6m,7596,20"

pub const h3 = "H3,14,5,Castle Farm,50.900,-1.900,120,dish-0.6m,7477,18,"
  + "Quarry,50.850,-1.750,170,dish-1.8m,7631,18"

pub const new_hop = "NEW,28,4,Westmoor,50.985,-2.100,140,dish-0.6m,7456,27,"
  + "Church End,51.010,-1.920,160,dish-0.6m,,"

// It shares its channels with H1 and H2, and all three are clear by their patterns.
pub const h4 = "H4,28,4,Fosse Gate,50.880,-2.080,140,dish-0.6m,7442,20,"
  + "Stone Down,50.870,-1.880,200,dish-1.8m,7596,20"

// It's a much weaker interferer of H1 than NEW is.
pub const spur = "SPUR,28,4,Fox Lane,50.960,-2.020,130,dish-0.6m,7430,20,"
  + "Mill Pond,50.975,-1.960,150,dish-0.6m,,"

// The example's dish-0.6m and dish-1.8m.
pub const small_dish = "GAIN 31\n0 0\n2.3 3\n6 16\n20 27\n60 36\n100 54\n180 56\n"
pub const large_dish = "GAIN 40.5\n0 0\n0.8 3\n2 18\n5 26\n20 38\n60 46\n100 64\n180 66\n"

pub fn links_of(rows: [Str]) -> List<Link> {
  hop_file.parse(hop_csv(rows)).flat_map(hop => hop.links())
}

pub fn disk_with_patterns() -> FakeDisk {
  var disk = FakeDisk.new()
  disk.files["patterns/dish.pat"] = copy dish.bytes
  disk.files["patterns/horn.pat"] = copy horn.bytes
  disk
}

// Each row begins with its action.
pub fn proposal_csv(rows: [Str]) -> Text { "action,{hop_csv(rows)}" }

pub fn withdrawal(id: Str) -> Text { "withdraw,{id}{",".repeat(16)}" }
