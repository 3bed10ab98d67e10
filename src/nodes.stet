// Views a matrix as links between nodes. A node is `width` unknowns in a row, such as a point's
// three displacements. Its rows have the same columns, which are whole nodes, so each link is a
// square of coefficients.

import parallel
import ./blocks { Blocks, max_blocks }
import ./matrix { Matrix }
import ./vectors { gather }

pub type Width = Int where 1 <= it <= 3

// Compressed rows, however their columns are stored.
pub trait Rows {
  type Label: Plain
  start_of(self, row: Int) -> Int
  prefetch_start(self, row: Int)
  coefficients(self) -> [F64]

  // Has an item for each coefficient. Only the first of each link has to name its column.
  labels(self) -> [Self.Label]
  column_in(self, label: Self.Label) -> Int
}

pub Matrix is Rows {
  Label = i32
  inline fn start_of(self, row: Int) -> Int { @row_starts[row] }
  inline fn prefetch_start(self, row: Int) { @row_starts.prefetch(row) }
  inline fn coefficients(self) -> [F64] { @values }
  inline fn labels(self) -> [i32] { @columns }
  inline fn column_in(self, label: i32) -> Int { label }
}

// Returns the widest nodes that the matrix's pattern allows. A node whose rows have only zeros may
// have any pattern, so nothing may read its links. If the matrix is tied, the last node may be
// followed by an unknown or two with such rows.
pub fn width_of(matrix: Matrix, is_tied: Bool = false) -> Width {
  proved require matrix.is_sound()
  claim never panics

  if has_width<3>(matrix, is_tied) { 3 } else if has_width<2>(matrix, is_tied) { 2 } else { 1 }
}

fn has_width<width>(matrix: Matrix, is_tied: Bool) -> Bool {
  proved require matrix.is_sound()
  claim never panics

  nodes = matrix.size() / width
  is_whole =
    matrix.size() % width == 0 or (is_tied and are_blank(matrix, width * nodes, matrix.size()))
  if nodes == 0 or not is_whole or not fits<width>(matrix, 0) { return false }

  blocks = Blocks.of(nodes)
  var are_nodes = [true; max_blocks]
  parallel.each_index(blocks.count, k => {
    var node = k * blocks.size
    end = min(node + blocks.size, nodes)
    while node < end and fits<width>(matrix, node) { node += 1 }
    are_nodes[k] = node == end
  })

  are_nodes.all(verdict => verdict)
}

inline fn fits<width>(matrix: Matrix, node: Int) -> Bool {
  is_node<width>(matrix, node) or are_blank(matrix, width * node, width * node + width)
}

fn are_blank(matrix: Matrix, first: Int, end: Int) -> Bool {
  proved require matrix.is_sound(), 0 <= first, end <= matrix.size()
  claim never panics

  for row in first..end {
    if not matrix.is_blank(row) { return false }
  }

  true
}

inline fn is_node<width>(matrix: Matrix, node: Int) -> Bool {
  proved require matrix.is_sound(),
    0 <= node,
    width * node + width <= matrix.size(),
    1 <= width <= 3
  claim never panics

  prove every part in 0..width { matrix.is_sound_row(width * node + part) }
  columns = matrix.columns_of(width * node)
  if columns.size % width != 0 { return false }

  for part in 1..width {
    if matrix.columns_of(width * node + part) != columns { return false }
  }

  // The columns increase, so a link's first and last say what the others are.
  for k in 0..columns.size by width {
    if columns[k] % width != 0 or columns[k + width - 1] != Int(columns[k]) + (width - 1) {
      return false
    }
  }

  true
}

// A node's coefficients with one neighbor, which may be itself.
pub type Link<width> = [[F64; width]; width]

// Calls `visit` with each of a node's neighbors and the link to it.
pub inline fn each_link<width>(rows: any Rows, node: Int, visit: fn(Int, Link<width>)) {
  start: Size = rows.start_of(width * node)
  labels = rows.labels()[start..rows.start_of(width * node + 1)]
  values = rows.coefficients()[start..start + width * labels.size]
  for link_number in 0..labels.size / width {
    var link = [[0.0; width]; width]
    k = width * link_number
    for part in 0..width {
      items = values[part * labels.size + k..][..width]
      for lane in 0..width { link[part][lane] = items[lane] }
    }

    visit(rows.column_in(labels[k]) / width, link)
  }
}

// Calls `visit` with each other neighbor and its pull on the node, and returns the node's own
// stiffness. Those are the traces of the links, with the sign that they usually have taken off. In
// elasticity the traces are a heat equation on the same mesh.
pub inline fn each_pull<width>(rows: any Rows, node: Int, visit: fn(Int, F64)) -> F64 {
  var stiffness = 0.0
  each_link<width>(rows, node, (neighbor, link) => {
    var trace = link[0][0]
    for part in 1..width { trace += link[part][part] }
    if neighbor == node { stiffness = trace } else { visit(neighbor, -trace) }
  })

  stiffness
}

// Returns the strongest pull on a node, or 0.
pub inline fn strongest_pull<width>(rows: any Rows, node: Int) -> F64 {
  var strongest = 0.0
  if width > 1 or degree<width>(rows, node) < 4 {
    _ = each_pull<width>(rows, node, (_, pull) => {
      strongest = if pull > strongest { pull } else { strongest }
    })

    return strongest
  }

  // The diagonal is positive, so it can be left in. The last group may overlap the one before.
  values = rows.coefficients()[rows.start_of(node)..rows.start_of(node + 1)]
  var least = [0.0; 4]
  for k in 0..values.size by 4 {
    group = values[min(k, values.size - 4)..][..4]
    for lane in 0..4 {
      least[lane] = if group[lane] < least[lane] { group[lane] } else { least[lane] }
    }
  }

  for lane in 0..4 {
    strongest = if -least[lane] > strongest { -least[lane] } else { strongest }
  }

  strongest
}

// Returns whether `test` holds of any neighbor and its pull. The node's own pull is negative.
pub inline fn any_pull<width>(rows: any Rows, node: Int, test: fn(Int, F64) -> Bool) -> Bool {
  start: Size = rows.start_of(width * node)
  labels = rows.labels()[start..rows.start_of(width * node + 1)]
  values = rows.coefficients()[start..start + width * labels.size]
  for link in 0..labels.size / width {
    var pull = 0.0
    for part in 0..width { pull -= values[part * labels.size + width * link + part] }
    if test(rows.column_in(labels[width * link]) / width, pull) { return true }
  }

  false
}

// Returns how many neighbors a node has, counting itself.
pub inline fn degree<width>(rows: any Rows, node: Int) -> Int {
  (rows.start_of(width * node + 1) - rows.start_of(width * node)) / width
}

// Starts to fetch the first few dozen of a node's coefficients.
pub inline fn prefetch<width>(rows: any Rows, node: Int) {
  start = rows.start_of(width * node)
  for line in 0..3 { rows.labels().prefetch(start + 13 * line) }
  for line in 0..5 { rows.coefficients().prefetch(start + 7 * line) }
}

// How far ahead to fetch for each row. The processor's own prefetching stops at each page's end.
const lookahead = 384

// Returns a node's items of the matrix times `x`. Call it from a `simd fn`.
pub inline fn product<width>(rows: any Rows, node: Int, x: [F64]) -> [F64; width] {
  start: Size = rows.start_of(width * node)
  labels = rows.labels()[start..rows.start_of(width * node + 1)]
  values = rows.coefficients()[start..start + width * labels.size]
  ahead = start + width * lookahead
  var sums = [0.0; width], k = 0
  if width == 1 {
    sums[0] = row_product(rows, start, labels.size, x)
    return sums
  }

  // Each row of a link is one vector. Its lanes past `width` hold rubbish, and are never added in.
  // A link with nothing after it to read is left to the plain loop below.
  var lanes = [[0.0; 4]; width]
  while k + 4 <= labels.size {
    column = rows.column_in(labels[k])
    if column + 4 > x.size { break }

    rows.labels().prefetch(start + 4 * values.size + k)
    rows.coefficients().prefetch(ahead + width * k)
    rows.coefficients().prefetch(ahead + width * k + 4)
    items = x[column..column + 4]
    for part in 0..width {
      link = values[part * labels.size + k..][..4]
      for lane in 0..4 { lanes[part][lane] += link[lane] * items[lane] }
    }

    k += width
  }

  for part in 0..width {
    for lane in 0..width { sums[part] += lanes[part][lane] }
  }

  while k < labels.size {
    items = x[rows.column_in(labels[k])..][..width]
    for part in 0..width {
      for lane in 0..width {
        sums[part] += values[part * labels.size + k + lane] * items[lane]
      }
    }

    k += width
  }

  sums
}

inline fn row_product(rows: any Rows, start: Size, length: Size, x: [F64]) -> F64 {
  (labels, values) =
    (rows.labels()[start..start + length], rows.coefficients()[start..start + length])
  var sum = 0.0, k = 0
  if length >= 8 {
    var lanes = [0.0; 8]
    while k + 8 <= length {
      rows.labels().prefetch(start + k + lookahead)
      rows.coefficients().prefetch(start + k + lookahead)
      var columns = [u32(0); 8]
      for lane in 0..8 { columns[lane] = u32.wrap(rows.column_in(labels[k + lane])) }

      // A stored zero isn't worth a cache miss.
      for lane in 0..8 {
        columns[lane] = if values[k + lane] == 0.0 { 0 } else { columns[lane] }
      }

      items = gather(x, columns)
      for lane in 0..8 { lanes[lane] += values[k + lane] * items[lane] }
      k += 8
    }

    var halves = [0.0; 4]
    for lane in 0..4 { halves[lane] = lanes[lane] + lanes[lane + 4] }
    sum = (halves[0] + halves[2]) + (halves[1] + halves[3])
  }

  rows.labels().prefetch(start + k + lookahead)
  rows.coefficients().prefetch(start + k + lookahead)
  if k + 4 <= length {
    for lane in 0..4 {
      sum += values[k + lane] * x[rows.column_in(labels[k + lane])]
    }

    k += 4
  }

  for lane in 0..3 {
    if k + lane >= length { break }
    sum += values[k + lane] * x[rows.column_in(labels[k + lane])]
  }

  sum
}
