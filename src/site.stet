// What a route is reviewed against: the engineers' limits, and what's already on the seabed.
import ./angles { Slope }
import ./geometry { Meters, Polyline }

pub data Limits {
  cable_spacing: Meters,
  anchorage_spacing: Meters,
  exempt: Meters,  // How far the exemption reaches on each side of a crossing that passes.
  max_bend: Slope,
  min_crossing: Slope,
}

pub data Cable { name: Text, legs: Polyline }

// The outline is closed, and doesn't touch itself.
pub data Anchorage { name: Text, outline: Polyline }

pub data Site { limits: Limits, cables: List<Cable>, anchorages: List<Anchorage> }
