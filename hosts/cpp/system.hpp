// An assembled model, the ways in which the tests solve it, and the checks that they share.
#pragma once

#include <chrono>
#include <optional>
#include <set>

#include "ties.hpp"

struct Outcome {
  std::vector<double> x;
  sparse::Report report = {};  // If it's solved.
  double seconds = 0;          // The same.
  std::optional<sparse::Failure> failure = {};
  std::vector<double> in_work = {};  // What a failure left at the start of `work`.

  bool is_solved() const { return !failure; }

  bool has_same_bits(const Outcome &other) const {
    return have_same_bits(x, other.x) && std::memcmp(&report, &other.report, sizeof report) == 0;
  }

  void expect_problem(int kind) const {
    EXPECT(failure);
    if (failure->problem.kind != kind) std::fprintf(stderr, "%s\n", failure->what());
    EXPECT(failure->problem.kind == kind);
  }
};

struct System {
  TiedModel model;
  sparse::Matrix matrix;
  std::vector<double> guess;

  explicit System(TiedModel given) : model(std::move(given)), matrix(model.entries.assemble()), guess(size()) {}

  size_t size() const { return model.loads.size(); }
  size_t least_work() const { return sparse::least_tied_work_size(matrix, model.ties); }
  size_t recommended_work() const { return sparse::work_size(size()); }
  size_t best_work() const { return sparse::best_tied_work_size(matrix, model.ties); }
  std::set<size_t> more_work() const { return {recommended_work(), best_work()}; }
  std::set<size_t> work_sizes() const { return {least_work(), recommended_work(), best_work()}; }

  // It may fail, but then has to leave the guess alone. It mustn't rely on what `work` holds.
  Outcome try_solving(size_t work_size, sparse::Options options = {}) const {
    Outcome outcome{guess};
    std::vector<double> work(work_size, NAN);
    try {
      auto start = std::chrono::steady_clock::now();
      outcome.report = sparse::solve_tied(matrix, model.loads, model.fixed, model.ties, outcome.x, work, options);
      outcome.seconds = std::chrono::duration<double>(std::chrono::steady_clock::now() - start).count();
    } catch (const sparse::Failure &failure) {
      EXPECT(have_same_bits(outcome.x, guess));
      outcome.failure = failure;
      outcome.in_work.assign(work.begin(), work.begin() + size());
    }
    return outcome;
  }

  // It has to be solved.
  Outcome solve(size_t work_size, sparse::Options options = {}) const {
    Outcome outcome = try_solving(work_size, options);
    if (outcome.failure) std::fprintf(stderr, "%s\n", outcome.failure->what());
    EXPECT(outcome.is_solved());
    return outcome;
  }

  // It has to fail with this kind of problem.
  Outcome fail_as(int kind, size_t work_size, sparse::Options options = {}) const {
    Outcome outcome = try_solving(work_size, options);
    outcome.expect_problem(kind);
    return outcome;
  }
};

// It has to be singular, with a motion that the supports and ties allow and that nothing resists.
inline void expect_singular(const System &system, const Outcome &outcome) {
  outcome.expect_problem(sparse_Problem_singular);
  const sparse::Matrix &matrix = system.matrix;
  const std::vector<double> &v = outcome.in_work;
  EXPECT(v[outcome.failure->problem.singular.peak] == 1);
  for (sparse::Fixed given : system.model.fixed) EXPECT(v[given.unknown] == 0);

  std::vector<long double> forces = product(matrix, v), weights(v.size());
  std::vector<double> diagonal(v.size());
  for (size_t row = 0; row < v.size(); row++) {
    for (int64_t k = matrix.row_starts[row]; k < matrix.row_starts[row + 1]; k++) {
      if (matrix.columns[k] == int64_t(row)) diagonal[row] = matrix.values[k];
    }
    weights[row] = diagonal[row] * v[row] * v[row];
  }
  for (const sparse::Tie &tie : system.model.ties) {
    long double motion = 0, reach = 0;
    weights[tie.follower] = 0;
    for (sparse::Leader leader : std::span(tie.leaders.data, tie.leaders.size)) {
      long double part = static_cast<long double>(leader.weight) * v[leader.unknown];
      motion += part, reach += std::abs(part), weights[tie.follower] += diagonal[tie.follower] * part * part;
    }
    EXPECT(std::abs(v[tie.follower] - motion) <= 2 * 0x1p-52 * reach);
  }

  long double energy = std::inner_product(forces.begin(), forces.end(), v.begin(), 0.0L);
  EXPECT(std::abs(energy) <= 32.1 * 0x1p-52 * std::accumulate(weights.begin(), weights.end(), 0.0L));
}

// Returns the outcomes with the least work and the best.
inline std::array<Outcome, 2> solve_both(const char *name, const System &system, sparse::Options options = {}) {
  Outcome least = system.solve(system.least_work(), options), best = system.solve(system.best_work(), options);
  std::printf("%s: %lld iterations, and %lld with the least work\n", name, static_cast<long long>(best.report.iterations),
              static_cast<long long>(least.report.iterations));
  return {least, best};
}

// The best work has to get the answer that the least does, in this many times fewer iterations, and be
// no larger than README.md says. Returns both outcomes.
inline std::array<Outcome, 2> gains_from_levels(const char *name, int times, const System &system,
                                                sparse::Options options = {}) {
  auto [least, best] = solve_both(name, system, options);
  EXPECT(times * best.report.iterations < least.report.iterations);
  EXPECT(system.best_work() <= system.least_work() + 2 * system.matrix.values.size() + 10 * system.size() + 1);

  double largest = std::abs(std::ranges::max(least.x, {}, [](double item) { return std::abs(item); }));
  for (size_t at = 0; at < system.size(); at++) EXPECT(std::abs(best.x[at] - least.x[at]) <= 1e-5 * largest);
  return {least, best};
}
