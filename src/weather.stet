// What happens to each lane's column in each hour: its sky, and any snow that the crew lays.
import ./cover { Cover }
import ./ice { Column }
import ./rows { Row, in_lane, lanes }
import ./surface { Sky }

// One column under one outlook. A layer of snow is laid as each hour in `layer_hours` begins.
pub data Run { column: read Column, skies: [Sky], layer_hours: [Int] = [], layer_mm: Int = 0 }

pub type Weather { runs: [Run], outlooks: [[Sky]; lanes], next_layer_hour: Int }

pub fn Weather.new(runs: [Run], first_hour: Size) -> Weather {
  require 1 <= runs.size <= lanes

  var outlooks = [runs[0].skies; lanes]
  for lane in 1..lanes { outlooks[lane] = in_lane(runs, lane).skies }
  Weather { runs, outlooks, next_layer_hour: next_layer_hour(runs, first_hour) }
}

pub inline fn Weather.skies(self, hour: Size) -> [Sky; lanes] {
  // Written out, since a loop would first fill the array with something else.
  [a, b, c, d, e, f, g, h] = @outlooks
  [a[hour], b[hour], c[hour], d[hour], e[hour], f[hour], g[hour], h[hour]]
}

// Call this as each hour begins, in order.
pub inline fn Weather.lay_snow(edit self, hour: Size, edit cover: Cover, edit supplied: Row) {
  if hour == @next_layer_hour { @lay_layers(hour, edit cover, edit supplied) }
}

fn Weather.lay_layers(edit self, hour: Size, edit cover: Cover, edit supplied: Row) {
  for lane in 0..lanes {
    run = in_lane(@runs, lane)
    for laid in run.layer_hours {
      if laid == hour {
        supplied[lane] += cover.spread(lane, run.layer_mm, run.skies[hour])
      }
    }
  }

  @next_layer_hour = next_layer_hour(@runs, hour + 1)
}

fn next_layer_hour(runs: [Run], from: Int) -> Int {
  var next = Int.max_value()
  for run in runs {
    for hour in run.layer_hours {
      if hour >= from { next = min(next, hour) }
    }
  }

  next
}
