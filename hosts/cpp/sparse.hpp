// The C++20 face of the library: spans in, and exceptions out. The generated sparse.h documents
// each record's fields.
#pragma once

#include <cstdint>
#include <span>
#include <stdexcept>
#include <string>

// Otherwise sparse.h hides its types, and g++ warns of each class that has one as a member.
#define STET_HIDES_NOTHING
#include "sparse.h"

namespace sparse {

using Problem = sparse_Problem;

inline std::string explain(const Problem &problem) {
  sparse_Text text = sparse_explain(&problem);
  std::string explanation(text.data, text.size);
  sparse_drop_Text(&text);
  return explanation;
}

// `what()` explains the failure to a person, and `problem` has the same facts for a program.
struct Failure : std::runtime_error {
  explicit Failure(const Problem &problem) : std::runtime_error(explain(problem)), problem(problem) {}
  Problem problem;
};

// Compressed rows in the caller's arrays, which have to outlive it. Row r is at positions
// row_starts[r] up to row_starts[r + 1].
struct Matrix {
  std::span<const int64_t> row_starts;
  std::span<const int32_t> columns;
  std::span<const double> values;
};

namespace detail {

// Unwraps the result of a call. The library stops a call whose arrays overlap, and without
// sparse_TRY that would abort the process.
template <class Call>
auto result_of(Call call) {
  decltype(call()) result;
  if (sparse_TRY(nullptr, result = call()) != sparse_RETURNED) throw std::logic_error(sparse_stopped());

  // A result's cases are numbered in order, and `ok` is the first.
  if (result.kind != 0) throw Failure(result.failed);
  return result.ok;
}

}  // namespace detail

// Sorts the entries in place and adds up duplicates. `row_starts` needs one more item than the
// matrix has rows. Afterward `rows` is scratch, and may be freed or reused.
inline Matrix assemble(std::span<int32_t> rows, std::span<int32_t> columns, std::span<double> values,
                       std::span<int64_t> row_starts) {
  size_t count = detail::result_of([&] {
    return sparse_assemble({rows.data(), rows.size()}, {columns.data(), columns.size()},
                           {values.data(), values.size()}, {row_starts.data(), row_starts.size()});
  });
  return {row_starts, columns.first(count), values.first(count)};
}

}  // namespace sparse
