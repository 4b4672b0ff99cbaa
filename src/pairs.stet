// Which transmitters a receiver is screened against, and how much of each one's power reaches it.
// In a pair, `source` is the link whose transmitter interferes, and `victim` is the link whose
// receiver hears it.
import math { pi }
import ./geometry { OffAxisAngle, off_axis_angle }
import ./hops { Link }
import ./power { Power, decibels }
import ./rounding

const light_meters_per_second = 299_792_458.0

// Returns the positions in `links` of the victim's interferers.
pub fn interferers(victim: Link, links: [Link]) -> List<Size> {
  // None is the hop's own, and none is on a separate channel.
  claim every at in result {
    at < links.size and links[at].hop != victim.hop and links[at].channel.overlaps(victim.channel)
  }

  // None is missed, and none is there twice.
  claim every at, link in links {
    if link.hop != victim.hop and link.channel.overlaps(victim.channel) { result.has(at) }
  }

  claim every i in 1..result.size { result[i - 1] < result[i] }

  var found = List<Size>()
  for at, link in links {
    if link.channel.overlaps(victim.channel) and link.hop != victim.hop { found.push(at) }
  }

  found
}

// The straight line from the source's transmitter to the victim's receiver.
pub data InterferencePath { meters: F64, transmit_angle: OffAxisAngle, receive_angle: OffAxisAngle }

pub fn path(source: Link, victim: Link) -> InterferencePath {
  transmitter = source.from.position
  receiver = victim.to.position
  InterferencePath {
    meters: transmitter.meters_to(receiver),
    transmit_angle: off_axis_angle(transmitter, aim: source.to.position, target: receiver),
    receive_angle: off_axis_angle(receiver, aim: victim.from.position, target: transmitter),
  }
}

// `gains_dbi` is the sum of the two antennas' gains along the path.
pub fn received_power(source: Link, victim: Link, meters: F64, gains_dbi: F64) -> Power {
  Power.of_dbm(received_dbm(source, victim, meters, gains_dbi))
}

pub fn received_dbm(source: Link, victim: Link, meters: F64, gains_dbi: F64) -> F64 {
  loss_db = net_loss_db(meters, source.channel.hertz(), gains_dbi)
  source.power_dbm + decibels(source.channel.share_inside(victim.channel)) - loss_db
}

// The free-space formula fails at close range, where it would have more arrive than was sent. At no
// distance it's infinite, as the gains may be too, and then their difference is NaN.
fn net_loss_db(meters: F64, hertz: F64, gains_dbi: F64) -> F64 {
  claim result >= 0.0

  (free_space_loss_db(meters, hertz) - gains_dbi).max_ignoring_nan(0.0)
}

fn free_space_loss_db(meters: F64, hertz: F64) -> F64 {
  2.0 * decibels(4.0 * pi * meters * hertz / light_meters_per_second)
}

pub proof fn more_gain_never_delivers_less(
  source: Link,
  victim: Link,
  meters: F64,
  less_dbi: F64,
  more_dbi: F64,
) {
  require source.channel.overlaps(victim.channel), less_dbi <= more_dbi

  claim not (received_dbm(source, victim, meters, more_dbi)
    < received_dbm(source, victim, meters, less_dbi))

  hertz = source.channel.hertz()
  rounding.remainders_keep_order(free_space_loss_db(meters, hertz), less_dbi, more_dbi)
  rounding.differences_keep_order(
    source.power_dbm + decibels(source.channel.share_inside(victim.channel)),
    net_loss_db(meters, hertz, more_dbi),
    net_loss_db(meters, hertz, less_dbi),
  )
}
