// Radio channels, and how much they overlap. Frequencies are exact, so that channels which only
// touch are never taken to overlap.

// Both are in MHz. The radio spectrum ends at 3,000 GHz. Microwaves begin at 300 MHz, so a lower
// frequency is a slip, such as a figure in GHz.
pub type Frequency = Decimal(6)
  where 300 <= it <= 3_000_000, "must be at least 300 and at most 3000000"

pub type Bandwidth = Decimal(6) where 0 < it <= 3_000_000, "must be above 0 and at most 3000000"

pub data Channel { center: Frequency, width: Bandwidth }

// The edges are in half hertz, since a width may be an odd number of hertz.
fn Channel.low_edge(self) -> Int { 2 * @center.units - @width.units }
fn Channel.high_edge(self) -> Int { 2 * @center.units + @width.units }

pub fn Channel.hertz(self) -> F64 { F64(@center.units) }

pub fn Channel.overlaps(self, other: Channel) -> Bool {
  // The centers are closer than half of the two widths together.
  claim result
    == (2 * (@center.units - other.center.units).abs() < @width.units + other.width.units)

  @low_edge() < other.high_edge() and other.low_edge() < @high_edge()
}

// Returns the share of a transmitter's power that a receiver on `other` takes in, if that power is
// spread evenly over this channel.
pub fn Channel.share_inside(self, other: Channel) -> F64 {
  require @overlaps(other)

  common = min(@high_edge(), other.high_edge()) - max(@low_edge(), other.low_edge())
  F64(common) / F64(@high_edge() - @low_edge())
}
