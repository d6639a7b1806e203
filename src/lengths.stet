// How much of a pipe has each value of a property.
import json { Json }
import ./layer { Layer, Values }

// Where a property has several values at once, that combination has a share of its own.
pub data Share { values: Values, length_cm: Int }

pub data Lengths { length_cm: Int, known: List<Share>, unknown_cm: Int }
pub Lengths is Json

// Adds up a layer of stretches. The values come in the order that they first appear.
pub fn of(measured: Layer) -> Lengths {
  spec whole = measured.track.length
  claim result.length_cm == whole
  claim result.known.sum(share => share.length_cm) + result.unknown_cm == whole
  claim result.unknown_cm == measured.track.spots_with([], whole)
  claim every share in result.known {
    share.length_cm == measured.track.spots_with(share.values, whole)
  }

  // Each combination on the pipe is listed once, and nothing else is.
  claim every spot in 0..whole {
    measured.at(spot).is_empty() or any share in result.known { share.values == measured.at(spot) }
  }

  claim every share in result.known { share.length_cm > 0 and not share.values.is_empty() }
  claim every j in 0..result.known.size {
    every i in 0..j { result.known[i].values != result.known[j].values }
  }

  var totals = measured.track.totals()
  unknown_cm = totals.get(Values()) else 0
  totals.retain((values, _) => not values.is_empty())
  known = totals.map((values, length_cm) => Share { values, length_cm })
  Lengths { length_cm: measured.track.length, known, unknown_cm }
}
