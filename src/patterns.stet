// Antenna patterns, which are objects in Python. patterns.py answers the port.
import ./geometry { OffAxisAngle }

// In dBi. The range is wider than any antenna's, and keeps every power in the screen finite.
pub type BoresightGain = F64 where -100.0 <= it <= 100.0

pub foreign type Pattern

pub port Patterns {
  // Parses nothing yet, though a file that's too large for Python can crash it.
  Pattern.load(file_name: Str, contents: [u8]) readonly -> Pattern

  Pattern.boresight_gain(self) readonly -> BoresightGain

  // Returns how many decibels the gain at each angle is below the boresight gain.
  Pattern.discrimination(self, angles: [OffAxisAngle]) readonly -> List<F64>
    guarded claim result.size == angles.size
    guarded claim every decibels in result { decibels >= 0.0 }
}
