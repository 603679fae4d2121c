// Chooses how much of the work of melting an hour's steps can leave out.
//
// A cell's step is cheapest if the cell stays frozen, costs more if it may melt in part, and costs
// most if it may melt entirely and then warm up. Most melt is near the top, so an hour is stepped
// with just its top `wet` cells allowed to melt, and just the top `liquid` of those entirely.
//
// Each pair of those counts gets its own unrolled loop, which is why there are only a few. They
// affect only the speed: any counts would give the same report, so long as they rise, and `liquid`
// is below `wet` unless both are the whole column. So the solver and least_melt.stet needn't agree
// on them, but they step the same columns, and the same counts suit both.
import ./cover { Exchange }
import ./ice { cells }

const shallow = 6  // to 24 cm
const medium = 9   // to 44 cm
const deep = 13    // to 84 cm
const pond = 8     // to 37 cm, for the cells that may be all water

// A column in each lane.
pub trait Columns {
  // Is false only if those cells are sure to stay frozen through the hour, in every lane.
  may_melt(self, from: Size, to: Size, hour: Exchange) -> Bool

  // Steps through an hour in which only the top `wet` cells may melt. If any but the top `liquid`
  // of those might melt entirely, it changes nothing and returns false.
  try_hour(edit self, liquid: Size, wet: Size, hour: Exchange) -> Bool
}

// Takes the cheapest kind of hour that's right for every lane.
pub inline fn pass_hour<T: Columns>(edit columns: T, hour: Exchange) {
  is_done = if columns.may_melt(deep, cells, hour) {
    false
  } else if columns.may_melt(medium, deep, hour) {
    columns.try_hour(0, deep, hour) or columns.try_hour(pond, deep, hour)
  } else if columns.may_melt(shallow, medium, hour) {
    columns.try_hour(0, medium, hour) or columns.try_hour(pond, deep, hour)
  } else {
    columns.try_hour(0, shallow, hour)
  }

  // This leaves nothing out, and so can't fail.
  if not is_done { _ = columns.try_hour(cells, cells, hour) }
}
