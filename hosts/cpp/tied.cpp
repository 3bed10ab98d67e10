// Solves large models in which some unknowns follow others.
#include <functional>

#include "ties.hpp"

using std::vector;

struct Outcome {
  vector<double> x;
  int64_t iterations;
};

struct System {
  TiedModel model;
  sparse::Matrix matrix;

  explicit System(TiedModel given) : model(std::move(given)), matrix(model.entries.assemble()) {}

  size_t size() const { return model.loads.size(); }
  size_t least_work() const { return sparse::least_tied_work_size(matrix, model.ties); }
  size_t best_work() const { return sparse::best_tied_work_size(matrix, model.ties); }

  Outcome solve(size_t work_size) const {
    vector<double> x(size()), work(work_size, NAN);
    int64_t iterations = sparse::solve_tied(matrix, model.loads, model.fixed, model.ties, x, work).iterations;
    return {x, iterations};
  }

  // The limit on iterations is only for the best work.
  void expect(const char *name, int64_t max_iterations, std::function<bool(const vector<double> &)> is_right) const {
    Outcome least = solve(least_work()), best = solve(best_work());
    std::printf("%s: %lld iterations, and %lld with the least work\n", name, static_cast<long long>(best.iterations),
                static_cast<long long>(least.iterations));
    EXPECT(is_right(least.x) && is_right(best.x) && best.iterations <= max_iterations);
  }

  void expect_near(const char *name, int64_t max_iterations, double tolerance, std::function<double(int)> answer) const {
    expect(name, max_iterations, [&](const vector<double> &x) {
      for (size_t at = 0; at < x.size(); at++) {
        if (!(std::abs(x[at] - answer(at)) <= tolerance)) return false;
      }
      return true;
    });
  }

  // The evidence has to be true, and the guess left alone.
  void expect_singular(size_t work_size, int64_t max_iterations) const {
    vector<double> x(size()), v(work_size, NAN);
    sparse::Failure failure = thrown_by(
        [&] { sparse::solve_tied(matrix, model.loads, model.fixed, model.ties, x, v, {.max_iterations = max_iterations}); });
    if (failure.problem.kind != sparse_Problem_singular) std::fprintf(stderr, "%s\n", failure.what());
    EXPECT(failure.problem.kind == sparse_Problem_singular && x == vector<double>(size()));
    EXPECT(v[failure.problem.singular.peak] == 1);

    vector<long double> forces = product(matrix, v), weights(size());
    vector<double> diagonal(size());
    for (size_t row = 0; row < size(); row++) {
      for (int64_t k = matrix.row_starts[row]; k < matrix.row_starts[row + 1]; k++) {
        if (matrix.columns[k] == int64_t(row)) diagonal[row] = matrix.values[k];
      }
      weights[row] = diagonal[row] * v[row] * v[row];
    }
    for (const sparse::Tie &tie : model.ties) {
      long double motion = 0, reach = 0;
      weights[tie.follower] = 0;
      for (sparse::Leader leader : std::span(tie.leaders.data, tie.leaders.size)) {
        long double part = static_cast<long double>(leader.weight) * v[leader.unknown];
        motion += part, reach += std::abs(part), weights[tie.follower] += diagonal[tie.follower] * part * part;
      }
      EXPECT(std::abs(v[tie.follower] - motion) <= 2 * 0x1p-52 * reach);
    }

    long double energy = std::inner_product(forces.begin(), forces.end(), v.begin(), 0.0L);
    EXPECT(std::abs(energy) <= 32.1 * 0x1p-52 * std::accumulate(weights.begin(), weights.end(), 0.0L));
    for (sparse::Fixed given : model.fixed) EXPECT(v[given.unknown] == 0);
  }
};

static void glued_grids_are_one() {
  System system(glued_grids(301, 300));
  system.expect_near("glued grids", 60, 0.01, [](int node) { return (node < 301 * 300 ? 300 : 330) + 0.1 * (node % 301); });
  system.model.fixed.clear();
  system.expect_singular(system.best_work(), 200);
  system.expect_singular(system.least_work(), sparse_default_max_iterations);
}

static void an_edge_repeats() {
  TiedModel model(linked_grid(401, 400));
  model.fixed = {{0, 300}};
  for (int y = 0; y < 400; y++) model.tie(401 * y + 400, {{401 * y, 1}}, 10);
  System(std::move(model)).expect_near("repeating edge", 60, 0.001, [](int node) { return 300 + node % 401 / 40.0; });
}

static void an_edge_follows_one_unknown() {
  System system(grid_with_terminal(201, 2'000));
  system.expect_near("terminal", 120, 0.001, [](int node) { return node == 201 * 2'000 ? 2 : 0.01 * (node % 201); });
}

static void a_bar_bends_in_three_forms() {
  const Mesh whole{.bricks = {120, 20, 20}}, half{.bricks = {60, 20, 20}};
  auto expect_tip = [](const char *name, TiedModel model, int tip, double motion) {
    System(std::move(model)).expect(name, 280, [&](const vector<double> &x) { return std::abs(x[tip] / motion - 1) <= 1e-5; });
  };
  expect_tip("glued bar", glued_meshes(half), 3 * half.node_count() + far_unknown(half, 10, 10) + 2, 2.07359e-5);
  expect_tip("bar on a slope", bar_on_a_slope(whole), far_unknown(whole, 10, 10) + 2, 7.88969e-8);
  expect_tip("bar with a plate", bar_with_a_plate(whole), far_unknown(whole, 10, 10) + 2, 2.07376e-5);
}

int main() {
  glued_grids_are_one();
  an_edge_repeats();
  an_edge_follows_one_unknown();
  a_bar_bends_in_three_forms();
  std::puts("The tied models were solved or explained.");
}
