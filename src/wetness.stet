// How much water a row of the report shows, and how deep. The inspection list and the drill sheets
// both say it in these terms.
import ./ice
import ./solver { Outcome }
import ./survey { Pocket, Section }

// Water, in tenths of a millimetre and rounded up, or else the best reason to expect some.
pub type Amount = tenths(Int) | trace | probe | dry

// Some ice that may be wet, below the top of the ice.
pub data Span { top_cm: F64, bottom_cm: F64 }

// A film has no depth of its own, and counts as the top cell.
pub const film_span = Span { top_cm: 0.0, bottom_cm: 3.0 }

pub fn Span.at(depth_cm: F64) -> Span { Span { top_cm: depth_cm, bottom_cm: depth_cm } }

// Takes in both of the cells.
pub fn Span.of_cells(top_cell: Size, bottom_cell: Size) -> Span {
  Span { top_cm: 100.0 * ice.top_of(top_cell), bottom_cm: 100.0 * ice.top_of(bottom_cell + 1) }
}

// Takes in every cell that the pocket reaches into.
pub fn Span.of_pocket(pocket: Pocket) -> Span {
  (top_cm, bottom_cm) = ice.cells_around(pocket)
  Span { top_cm, bottom_cm }
}

// Whole centimetres below the top of the ice.
pub data Depths { top_cm: Int, bottom_cm: Int }

// Returns the narrowest depths that take in all of the spans, or none if there are no spans.
pub fn Depths.around(spans: [Span]) -> Depths? {
  claim every span in spans {
    result is some(depths) and depths.include(span.top_cm) and depths.include(span.bottom_cm)
  }

  ends_cm = spans.map(span => span.top_cm) + spans.map(span => span.bottom_cm)
  (top_cm, bottom_cm) = (try ends_cm.min(), try ends_cm.max())
  Depths {
    top_cm: top_cm.floor().to_int() else panic("a depth is finite"),
    bottom_cm: bottom_cm.ceil().to_int() else panic("a depth is finite"),
  }
}

pub spec fn Depths.reach_pockets(self, section: Section) -> Bool {
  every pocket in section.pockets {
    F64(@top_cm) <= pocket.top_cm and pocket.bottom_cm <= F64(@bottom_cm)
  }
}

pub spec fn Depths.reach_warm_probes(self, section: Section) -> Bool {
  every probe in section.probes {
    if probe.temp_c >= 0.0 { @include(probe.depth_cm) }
  }
}

pub spec fn Depths.reach_all_melt(self, runs: [Outcome]) -> Bool {
  every run in runs {
    (if run.film_hour is not none { @include(0.0) and @include(3.0) })
      and (if run.melt is some(melt) {
        @include(100.0 * ice.top_of(melt.top_cell))
          and @include(100.0 * ice.top_of(melt.bottom_cell + 1))
      })
  }
}

pub spec fn Depths.include(self, depth_cm: F64) -> Bool {
  F64(@top_cm) <= depth_cm <= F64(@bottom_cm)
}
