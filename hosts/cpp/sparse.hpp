// The C++20 face of the library: spans in, and exceptions out. The generated sparse.h documents
// each record's fields.
#pragma once

#include <cstdint>
#include <span>
#include <stdexcept>
#include <string>

// Otherwise sparse.h hides its types, and g++ warns of each class that has one as a member.
#define STET_HIDES_NOTHING
#include "sparse.h"

namespace sparse {

using Fixed = sparse_Fixed;
using Leader = sparse_Leader;
using Problem = sparse_Problem;
using Report = sparse_Report;

// Its `leaders` are a pointer and a count, so they can be part of any array of the caller's.
using Tie = sparse_Tie;

inline std::string explain(const Problem &problem) {
  sparse_Text text = sparse_explain(&problem);
  std::string explanation(text.data, text.size);
  sparse_drop_Text(&text);
  return explanation;
}

// `what()` explains the failure to a person, and `problem` has the same facts for a program.
struct Failure : std::runtime_error {
  explicit Failure(const Problem &problem) : std::runtime_error(explain(problem)), problem(problem) {}
  Problem problem;
};

// Compressed rows in the caller's arrays, which have to outlive it. Row r is at positions
// row_starts[r] up to row_starts[r + 1].
struct Matrix {
  std::span<const int64_t> row_starts;
  std::span<const int32_t> columns;
  std::span<const double> values;
};

struct Options {
  double relative_tolerance = sparse_default_relative_tolerance;
  double absolute_tolerance = 0;
  double symmetry_tolerance = sparse_default_symmetry_tolerance;
  int64_t max_iterations = sparse_default_max_iterations;
  // Passes over each unknown that isn't fixed, is in no tie, and has only zeros in its row.
  bool skip_unused = false;
};

namespace detail {

// Unwraps the result of a call. The library stops a call whose arrays overlap, and without
// sparse_TRY that would abort the process.
template <class Call>
auto result_of(Call call) {
  decltype(call()) result;
  if (sparse_TRY(nullptr, result = call()) != sparse_RETURNED) throw std::logic_error(sparse_stopped());

  // A result's cases are numbered in order, and `ok` is the first.
  if (result.kind != 0) throw Failure(result.failed);
  return result.ok;
}

inline sparse_Matrix view_of(const Matrix &matrix) {
  return {.row_starts = {matrix.row_starts.data(), matrix.row_starts.size()},
          .columns = {matrix.columns.data(), matrix.columns.size()},
          .values = {matrix.values.data(), matrix.values.size()}};
}

}  // namespace detail

// Sorts the entries in place and adds up duplicates. `row_starts` needs one more item than the
// matrix has rows. Afterward `rows` is scratch, and may be freed or reused.
inline Matrix assemble(std::span<int32_t> rows, std::span<int32_t> columns, std::span<double> values,
                       std::span<int64_t> row_starts) {
  size_t count = detail::result_of([&] {
    return sparse_assemble({rows.data(), rows.size()}, {columns.data(), columns.size()},
                           {values.data(), values.size()}, {row_starts.data(), row_starts.size()});
  });
  return {row_starts, columns.first(count), values.first(count)};
}

// How many doubles to give `solve` in `work`.
constexpr size_t work_size(size_t unknowns) { return sparse_work_per_unknown * unknowns; }

// How many doubles usually make `solve` fastest on this matrix. For a large one whose unknowns are
// numbered irregularly, that's more than `work_size`, so that there's room to renumber them. So it is
// for stretched cells.
inline size_t best_work_size(const Matrix &matrix) {
  sparse_Matrix view = detail::view_of(matrix);
  return detail::result_of([&] { return sparse_best_work_size(&view); });
}

// The fewest doubles that `solve_tied` accepts in `work`.
inline size_t least_tied_work_size(const Matrix &matrix, std::span<const Tie> ties) {
  size_t unknowns = matrix.row_starts.empty() ? 0 : matrix.row_starts.size() - 1;
  return sparse_least_work_size(unknowns, {ties.data(), ties.size()});
}

// How many doubles usually make `solve_tied` fastest. That has room to rewrite the matrix for the ties.
inline size_t best_tied_work_size(const Matrix &matrix, std::span<const Tie> ties) {
  sparse_Matrix view = detail::view_of(matrix);
  return detail::result_of([&] { return sparse_best_tied_work_size(&view, {ties.data(), ties.size()}); });
}

// Does what `solve` does, with some unknowns following others. These aren't overloads, so that a
// program can still pass `solve` by name, as to a thread.
inline Report solve_tied(const Matrix &matrix, std::span<const double> rhs, std::span<const Fixed> fixed,
                         std::span<const Tie> ties, std::span<double> x, std::span<double> work,
                         const Options &options = {}) {
  sparse_Equations equations = {
      .matrix = detail::view_of(matrix),
      .rhs = {rhs.data(), rhs.size()},
      .fixed = {fixed.data(), fixed.size()},
      .ties = {ties.data(), ties.size()},
  };
  sparse_Options settings = {
      .relative_tolerance = options.relative_tolerance,
      .absolute_tolerance = options.absolute_tolerance,
      .symmetry_tolerance = options.symmetry_tolerance,
      .max_iterations = options.max_iterations,
      .skip_unused = options.skip_unused,
  };
  return detail::result_of(
      [&] { return sparse_solve(&equations, &settings, {x.data(), x.size()}, {work.data(), work.size()}); });
}

// Replaces the starting guess in `x` by the solution, or throws a Failure and leaves it alone.
inline Report solve(const Matrix &matrix, std::span<const double> rhs, std::span<const Fixed> fixed,
                    std::span<double> x, std::span<double> work, const Options &options = {}) {
  return solve_tied(matrix, rhs, fixed, {}, x, work, options);
}

}  // namespace sparse
