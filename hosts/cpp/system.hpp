// An assembled model, and the ways in which the tests solve it.
#pragma once

#include <chrono>
#include <optional>
#include <set>

#include "ties.hpp"

struct Outcome {
  std::vector<double> x;
  sparse::Report report = {};  // If it's solved.
  double seconds = 0;          // The same.
  std::optional<sparse::Failure> failure = {};
  std::vector<double> in_work = {};  // What a failure left at the start of `work`.

  bool is_solved() const { return !failure; }
};

struct System {
  TiedModel model;
  sparse::Matrix matrix;
  std::vector<double> guess;

  explicit System(TiedModel given) : model(std::move(given)), matrix(model.entries.assemble()), guess(size()) {}

  size_t size() const { return model.loads.size(); }
  size_t least_work() const { return sparse::least_tied_work_size(matrix, model.ties); }
  size_t recommended_work() const { return sparse::work_size(size()); }
  size_t best_work() const { return sparse::best_tied_work_size(matrix, model.ties); }
  std::set<size_t> more_work() const { return {recommended_work(), best_work()}; }
  std::set<size_t> work_sizes() const { return {least_work(), recommended_work(), best_work()}; }

  // It may fail, but then has to leave the guess alone. It mustn't rely on what `work` holds.
  Outcome try_solving(size_t work_size, sparse::Options options = {}) const {
    Outcome outcome{guess};
    std::vector<double> work(work_size, NAN);
    try {
      auto start = std::chrono::steady_clock::now();
      outcome.report = sparse::solve_tied(matrix, model.loads, model.fixed, model.ties, outcome.x, work, options);
      outcome.seconds = std::chrono::duration<double>(std::chrono::steady_clock::now() - start).count();
    } catch (const sparse::Failure &failure) {
      EXPECT(have_same_bits(outcome.x, guess));
      outcome.failure = failure;
      outcome.in_work.assign(work.begin(), work.begin() + size());
    }
    return outcome;
  }

  // It has to be solved.
  Outcome solve(size_t work_size, sparse::Options options = {}) const {
    Outcome outcome = try_solving(work_size, options);
    if (outcome.failure) std::fprintf(stderr, "%s\n", outcome.failure->what());
    EXPECT(outcome.is_solved());
    return outcome;
  }

  // It has to fail with this kind of problem.
  Outcome fail_as(int kind, size_t work_size, sparse::Options options = {}) const {
    Outcome outcome = try_solving(work_size, options);
    expect_problem(kind, outcome);
    return outcome;
  }

  static void expect_problem(int kind, const Outcome &outcome) {
    EXPECT(outcome.failure);
    if (outcome.failure->problem.kind != kind) std::fprintf(stderr, "%s\n", outcome.failure->what());
    EXPECT(outcome.failure->problem.kind == kind);
  }
};
