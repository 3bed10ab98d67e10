// What the C++ tests share.
#pragma once

#include <cstdio>
#include <cstdlib>
#include <cstring>
#include <vector>

#include "sparse.hpp"

#define EXPECT(condition)                                                     \
  do {                                                                        \
    if (!(condition)) {                                                       \
      std::fprintf(stderr, "%s:%d: failed: %s\n", __FILE__, __LINE__, #condition); \
      std::exit(1);                                                           \
    }                                                                         \
  } while (false)

struct Entries {
  std::vector<int32_t> rows, columns;
  std::vector<double> values;
  std::vector<int64_t> row_starts;

  explicit Entries(size_t size) : row_starts(size + 1) {}
  bool operator==(const Entries &) const = default;

  void add(int32_t row, int32_t column, double value) {
    rows.push_back(row);
    columns.push_back(column);
    values.push_back(value);
  }

  sparse::Matrix assemble() { return sparse::assemble(rows, columns, values, row_starts); }
};

// Returns the matrix times `x`, without the library's help and with more precision than a double's.
inline std::vector<long double> product(const sparse::Matrix &matrix, std::span<const double> x) {
  std::vector<long double> sums(matrix.row_starts.size() - 1);
  for (size_t row = 0; row < sums.size(); row++) {
    for (int64_t k = matrix.row_starts[row]; k < matrix.row_starts[row + 1]; k++) {
      sums[row] += static_cast<long double>(matrix.values[k]) * x[matrix.columns[k]];
    }
  }
  return sums;
}

inline bool have_same_bits(const std::vector<double> &one, const std::vector<double> &other) {
  return one.size() == other.size() && std::memcmp(one.data(), other.data(), 8 * one.size()) == 0;
}

// Returns what `call` throws, which it has to.
template <class Thrown = sparse::Failure, class Call>
Thrown thrown_by(Call call) {
  try {
    call();
  } catch (const Thrown &thrown) {
    return thrown;
  }
  EXPECT(!"the call throws");
}
