// A row has a number for each SIMD lane, and each lane holds one column of ice.
import ./ice { cells }

pub const lanes = 8
pub type Row = [F64; lanes]
pub type Rows = [Row; cells]

// Returns a lane's item, from a list that may be too short to fill them all. The spare lanes repeat
// the last one. Their answers aren't read, and they can't call for a costlier kind of hour than the
// lane that they copy does.
pub inline fn in_lane<T>(items: [T], lane: Size) -> read T { items[min(lane, items.size - 1)] }

pub inline fn larger(a: F64, b: F64) -> F64 {
  if a > b { a } else { b }
}

pub inline fn smaller(a: F64, b: F64) -> F64 {
  if a < b { a } else { b }
}

// The part of some heat that has gone into melting, if it takes `range` to melt everything.
pub inline fn latent_part(heat: F64, range: F64) -> F64 { smaller(larger(heat, 0.0), range) }

pub inline fn any_reaches(row: Row, limit: F64) -> Bool {
  var found: u8 = 0
  for k in 0..lanes {
    found |= if row[k] >= limit { u8(1) << k } else { 0 }
  }

  found != 0
}

pub inline fn any_exceeds(row: Row, limit: F64) -> Bool {
  var found: u8 = 0
  for k in 0..lanes {
    found |= if row[k] > limit { u8(1) << k } else { 0 }
  }

  found != 0
}
