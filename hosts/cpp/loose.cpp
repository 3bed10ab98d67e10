// Solves large models that aren't held, or have a part that isn't.
#include <set>

#include "meshes.hpp"

using std::vector;

struct Outcome {
  bool is_solved;
  int64_t iterations;  // If it's solved.
  int64_t peak;        // If it's singular.
};

struct System {
  Model model;
  sparse::Matrix matrix;

  explicit System(Model given) : model(std::move(given)), matrix(model.entries.assemble()) {}

  size_t size() const { return model.loads.size(); }
  std::set<size_t> more_work() const { return {sparse::work_size(size()), sparse::best_work_size(matrix)}; }

  // It has to be solved, or be singular with true evidence and the guess left alone.
  Outcome solve(size_t work_size, sparse::Options options = {}) const {
    vector<double> x(size()), work(work_size, NAN);
    try {
      return {true, sparse::solve(matrix, model.loads, model.fixed, x, work, options).iterations, -1};
    } catch (const sparse::Failure &failure) {
      if (failure.problem.kind != sparse_Problem_singular) std::fprintf(stderr, "%s\n", failure.what());
      EXPECT(failure.problem.kind == sparse_Problem_singular && x == vector<double>(size()));
      EXPECT(work[failure.problem.singular.peak] == 1);
      expect_flat(work);
      return {false, -1, failure.problem.singular.peak};
    }
  }

  void expect_flat(const vector<double> &motion) const {
    vector<long double> forces = product(matrix, motion);
    long double energy = 0, weight = 0;
    for (size_t row = 0; row < size(); row++) {
      energy += motion[row] * forces[row];
      for (int64_t k = matrix.row_starts[row]; k < matrix.row_starts[row + 1]; k++) {
        if (matrix.columns[k] == int64_t(row)) weight += matrix.values[k] * motion[row] * motion[row];
      }
    }
    EXPECT(std::abs(energy) <= 32.1 * 0x1p-52 * weight);
    for (sparse::Fixed given : model.fixed) EXPECT(motion[given.unknown] == 0);
  }
};

static void a_loose_grid_is_singular(int width, int height) {
  System system(linked_grid(width, height));
  system.model.loads.back() = 1;
  for (size_t work_size : system.more_work()) EXPECT(!system.solve(work_size, {.max_iterations = 200}).is_solved);
}

static void a_loose_half_is_named_if_it_has_a_load() {
  Model cut = linked_grid(20'000, 5, [](int x, int, int axis) { return x == 10'000 && axis == 0 ? 0.0 : 1.0; });
  System system(with_edge_fixed(cut, 20'000, 300));
  for (size_t work_size : system.more_work()) {
    system.model.loads.back() = 1;
    EXPECT(system.solve(work_size, {.max_iterations = 200}).peak % 20'000 >= 10'000);
    system.model.loads.back() = 0;
    EXPECT(system.solve(work_size, {.max_iterations = 200}).is_solved);
  }
}

static void a_loose_panel_is_singular() {
  System system(model_of({.bricks = {50, 50, 4}, .sides = {0.025, 0.025, 0.005}}));
  system.model.fixed.clear();
  for (size_t work_size : system.more_work()) EXPECT(!system.solve(work_size).is_solved);
}

static System balanced_grid(int width, int height) {
  Model model = linked_grid(width, height);
  model.loads.front() = -1, model.loads.back() = 1;
  return System(model);
}

static void a_balanced_grid_is_solved_or_else_singular() {
  System wide = balanced_grid(1'000, 40), slender = balanced_grid(40'000, 5);
  for (size_t work_size : wide.more_work()) EXPECT(wide.solve(work_size, {.relative_tolerance = 1e-10}).is_solved);
  for (size_t work_size : slender.more_work()) slender.solve(work_size, {.relative_tolerance = 1e-10, .max_iterations = 1'000});
}

int main() {
  a_loose_grid_is_singular(20'000, 5);
  a_loose_grid_is_singular(1'000, 1'000);
  a_loose_half_is_named_if_it_has_a_load();
  a_loose_panel_is_singular();
  a_balanced_grid_is_solved_or_else_singular();
  std::puts("The loose models were solved or explained.");
}
