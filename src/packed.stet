// The form of the matrices that a solve builds in `work`: the coarser levels, and a renumbered or a
// rewritten matrix.

import ./nodes { Link, Rows }
import ./tally { Tally }
import ./words { number_in, word }

// Compressed rows in words. The first coefficient of each link has its column in place of its last
// few bits, which a preconditioner can spare. A row's links are in no order.
pub data Packed { starts: [F64], values: [F64], column_mask: Size }

pub fn Packed.of(starts: [F64], values: [F64]) -> Packed {
  Packed { starts, values, column_mask: mask_for(starts.size - 1) }
}

pub fn mask_for(size: Int) -> Size { (1 << u64(size).bit_width()) - 1 }

pub Packed is Rows {
  Label = F64
  inline fn start_of(self, row: Int) -> Int { number_in(@starts[row]) }
  inline fn prefetch_start(self, row: Int) { @starts.prefetch(row) }
  inline fn coefficients(self) -> [F64] { @values }
  inline fn labels(self) -> [F64] { @values }
  inline fn column_in(self, label: F64) -> Int { Int(label.bits() & u64(@column_mask)) }
}

pub inline fn labeled(value: F64, column: Int, mask: Size) -> F64 {
  F64.from_bits((value.bits() & ~u64(mask)) | u64(column))
}

// Moves a node's links, which are kept by neighbor, into its rows at the start of `values`. Returns
// whether they're all finite.
pub inline fn write_node<width, slots>(
  edit links: Tally<Link<width>, slots>,
  mask: Size,
  edit values: [F64],
) -> Bool {
  length = width * links.count
  var k = 0, is_finite = true
  links.drain((neighbor, link) => {
    for part in 0..width {
      for lane in 0..width {
        values[k + part * length + lane] = link[part][lane]
        is_finite &= link[part][lane].is_finite()
      }
    }

    values[k] = labeled(link[0][0], width * Int(neighbor), mask)
    k += width
  })

  is_finite
}

// Each row's length is in the item after its own. This turns them into where the rows start, and
// returns where the last one ends.
pub fn lengths_to_starts(edit starts: [F64]) -> Size {
  var total = 0
  starts[0] = word(0)
  for edit item in starts[1..] {
    total += number_in(item)
    item = word(total)
  }

  total
}
