// Tests the built library as a C++ program sees it.
#include <algorithm>

#include "testing.hpp"

using std::vector;
using std::ranges::equal;

static void assembles_in_the_callers_arrays() {
  Entries entries(3);
  entries.add(2, 1, 5);
  entries.add(0, 2, 1);
  entries.add(0, 0, 2);
  entries.add(2, 1, 0.5);

  sparse::Matrix matrix = entries.assemble();
  EXPECT(equal(matrix.row_starts, vector{0, 2, 2, 3}));
  EXPECT(equal(matrix.columns, vector{0, 2, 1}));
  EXPECT(equal(matrix.values, vector{2.0, 1.0, 5.5}));
  EXPECT(matrix.columns.data() == entries.columns.data() && matrix.values.data() == entries.values.data());
}

static void names_a_bad_entry() {
  Entries entries(2);
  entries.add(1, 1, 1);
  entries.add(0, 2, 4);
  Entries before = entries;

  sparse::Failure failure = thrown_by([&] { entries.assemble(); });
  EXPECT(failure.problem.kind == sparse_Problem_entry_outside && failure.problem.entry_outside.position == 1);
  EXPECT(failure.what() == std::string("entry 1 is 4 at row 0, column 2, which is outside the matrix"));
  EXPECT(entries == before);
}

static void refuses_overlapping_entries() {
  Entries entries(2);
  entries.add(1, 1, 1);
  thrown_by<std::logic_error>([&] { sparse::assemble(entries.rows, entries.rows, entries.values, entries.row_starts); });
}

int main() {
  assembles_in_the_callers_arrays();
  names_a_bad_entry();
  refuses_overlapping_entries();
  std::puts("The C++ tests passed.");
}
