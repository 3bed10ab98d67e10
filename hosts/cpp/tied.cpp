// Solves large models in which some unknowns follow others.
#include <functional>

#include "ties.hpp"

using std::vector;

struct Outcome {
  vector<double> x;
  int64_t iterations;
};

struct System {
  TiedModel model;
  sparse::Matrix matrix;

  explicit System(TiedModel given) : model(std::move(given)), matrix(model.entries.assemble()) {}

  size_t size() const { return model.loads.size(); }
  size_t least_work() const { return sparse::least_tied_work_size(matrix, model.ties); }
  size_t best_work() const { return sparse::best_tied_work_size(matrix, model.ties); }

  Outcome solve(size_t work_size) const {
    vector<double> x(size()), work(work_size, NAN);
    int64_t iterations = sparse::solve_tied(matrix, model.loads, model.fixed, model.ties, x, work).iterations;
    return {x, iterations};
  }

  // The limit on iterations is only for the best work.
  void expect(const char *name, int64_t max_iterations, std::function<bool(const vector<double> &)> is_right) const {
    Outcome least = solve(least_work()), best = solve(best_work());
    std::printf("%s: %lld iterations, and %lld with the least work\n", name, static_cast<long long>(best.iterations),
                static_cast<long long>(least.iterations));
    EXPECT(is_right(least.x) && is_right(best.x) && best.iterations <= max_iterations);
  }

  void expect_near(const char *name, int64_t max_iterations, double tolerance, std::function<double(int)> answer) const {
    expect(name, max_iterations, [&](const vector<double> &x) {
      for (size_t at = 0; at < x.size(); at++) {
        if (!(std::abs(x[at] - answer(at)) <= tolerance)) return false;
      }
      return true;
    });
  }

  // The evidence has to be true, and the guess left alone.
  void expect_singular(size_t work_size, int64_t max_iterations) const {
    vector<double> x(size()), v(work_size, NAN);
    sparse::Failure failure = thrown_by(
        [&] { sparse::solve_tied(matrix, model.loads, model.fixed, model.ties, x, v, {.max_iterations = max_iterations}); });
    if (failure.problem.kind != sparse_Problem_singular) std::fprintf(stderr, "%s\n", failure.what());
    EXPECT(failure.problem.kind == sparse_Problem_singular && x == vector<double>(size()));
    EXPECT(v[failure.problem.singular.peak] == 1);

    vector<long double> forces = product(matrix, v), weights(size());
    vector<double> diagonal(size());
    for (size_t row = 0; row < size(); row++) {
      for (int64_t k = matrix.row_starts[row]; k < matrix.row_starts[row + 1]; k++) {
        if (matrix.columns[k] == int64_t(row)) diagonal[row] = matrix.values[k];
      }
      weights[row] = diagonal[row] * v[row] * v[row];
    }
    for (const sparse::Tie &tie : model.ties) {
      long double motion = 0, reach = 0;
      weights[tie.follower] = 0;
      for (sparse::Leader leader : std::span(tie.leaders.data, tie.leaders.size)) {
        long double part = static_cast<long double>(leader.weight) * v[leader.unknown];
        motion += part, reach += std::abs(part), weights[tie.follower] += diagonal[tie.follower] * part * part;
      }
      EXPECT(std::abs(v[tie.follower] - motion) <= 2 * 0x1p-52 * reach);
    }

    long double energy = std::inner_product(forces.begin(), forces.end(), v.begin(), 0.0L);
    EXPECT(std::abs(energy) <= 32.1 * 0x1p-52 * std::accumulate(weights.begin(), weights.end(), 0.0L));
    for (sparse::Fixed given : model.fixed) EXPECT(v[given.unknown] == 0);
  }
};

static void glued_grids_are_one() {
  System system(glued_grids(301, 300));
  system.expect_near("glued grids", 60, 0.01, [](int node) { return (node < 301 * 300 ? 300 : 330) + 0.1 * (node % 301); });
  system.model.fixed.clear();
  system.expect_singular(system.best_work(), 200);
  system.expect_singular(system.least_work(), sparse_default_max_iterations);
}

static void an_edge_repeats() {
  TiedModel model(linked_grid(401, 400));
  model.fixed = {{0, 300}};
  for (int y = 0; y < 400; y++) model.tie(401 * y + 400, {{401 * y, 1}}, 10);
  System(std::move(model)).expect_near("repeating edge", 60, 0.001, [](int node) { return 300 + node % 401 / 40.0; });
}

static void an_edge_follows_one_unknown() {
  System system(grid_with_terminal(201, 2'000));
  system.expect_near("terminal", 120, 0.001, [](int node) { return node == 201 * 2'000 ? 2 : 0.01 * (node % 201); });
}

static void a_bar_bends_in_three_forms() {
  const Mesh whole{.bricks = {120, 20, 20}}, half{.bricks = {60, 20, 20}};
  auto expect_tip = [](const char *name, TiedModel model, int tip, double motion) {
    System(std::move(model)).expect(name, 280, [&](const vector<double> &x) { return std::abs(x[tip] / motion - 1) <= 1e-5; });
  };
  expect_tip("glued bar", glued_meshes(half), 3 * half.node_count() + far_unknown(half, 10, 10) + 2, 2.07359e-5);
  expect_tip("bar on a slope", bar_on_a_slope(whole), far_unknown(whole, 10, 10) + 2, 7.88969e-8);
  expect_tip("bar with a plate", bar_with_a_plate(whole), far_unknown(whole, 10, 10) + 2, 2.07376e-5);
}

// It has to get the answer that the least work does, in this many times fewer iterations.
static void gains_from_levels(const char *name, int times, TiedModel model) {
  System system(std::move(model));
  Outcome least = system.solve(system.least_work()), best = system.solve(system.best_work());
  std::printf("%s: %lld iterations, and %lld with the least work\n", name, static_cast<long long>(best.iterations),
              static_cast<long long>(least.iterations));
  EXPECT(times * best.iterations < least.iterations);
  EXPECT(system.best_work() <= system.least_work() + 2 * system.matrix.values.size() + 10 * system.size() + 1);

  double largest = std::abs(std::ranges::max(least.x, {}, [](double item) { return std::abs(item); }));
  for (size_t at = 0; at < system.size(); at++) EXPECT(std::abs(best.x[at] - least.x[at]) <= 1e-5 * largest);
}

// The middle sizes are small enough for a rewritten row, and too large for the levels.
static void a_leader_may_have_any_number_of_followers() {
  for (int count : {3, 30, 90, 250, 600, 1'000, 1'100}) {
    gains_from_levels("along an edge", 8, grid_with_terminal(std::max(150, 6'000 / count), count));

    TiedModel model(heated_sheet(300));
    int leader = model.add_unknowns(1);
    vector<int> nodes(299 * 300);
    for (int at = 0; at < 299 * 300; at++) nodes[at] = at / 299 * 300 + at % 299 + 1;
    std::ranges::shuffle(nodes, std::mt19937_64(count));
    for (int node : std::span(nodes).first(count)) model.tie(node, {{leader, 1}});
    gains_from_levels("scattered", 5, std::move(model));
  }
}

static void other_sheets_gain_too() {
  for (double weight : {-1.0, 2.0}) gains_from_levels("weighted seam", 8, glued_grids(151, 150, weight));

  for (int side : {5, 20}) {
    TiedModel model(heated_sheet(200));
    for (int node = 0; node < 200 * 200; node++) {
      int x = node % 200, y = node / 200, leader = (y - y % side) * 200 + x - x % side;
      if (x / side % 2 && y / side % 2 && node != leader) model.tie(node, {{leader, 1}});
    }
    gains_from_levels("rigid islands", 8, std::move(model));
  }

  for (int count : {32, 33, 30'000}) {
    TiedModel model(heated_sheet(200));
    vector<sparse::Leader> leaders;
    for (int k = 0; k < count; k++) leaders.push_back({k * (30'000 / count), 1.0 / count});
    model.tie(200 * 200 - 1, leaders);
    gains_from_levels("a mean", 8, std::move(model));
  }

  // These ties would fill a rewritten matrix, which then has to do without them.
  TiedModel model(heated_sheet(100));
  for (int follower = 0; follower < 80; follower++) {
    vector<sparse::Leader> leaders;
    for (int k = 0; k < 32; k++) leaders.push_back({100 * follower + 3 * k, 1.0 / 32});
    model.tie(100 * 100 - 1 - follower, leaders);
  }
  gains_from_levels("many means", 5, std::move(model));
}

// The far face's displacements along its last axis all equal one more unknown, so the last node isn't whole.
static TiedModel with_a_platen(const Mesh &mesh) {
  TiedModel model(model_of(mesh));
  int platen = model.add_unknowns(1);
  for (int last = far_unknown(mesh, 0, 0) + mesh.parts() - 1; last < platen; last += mesh.parts()) model.tie(last, {{platen, 1}});
  return model;
}

static void other_solids_gain_too() {
  gains_from_levels("platen", 2, with_a_platen({.bricks = {60, 12, 12}}));

  // Its 8,192 nodes fill the threads' blocks exactly, and the platen starts another.
  gains_from_levels("plane platen", 4, with_a_platen({.bricks = {127, 63, 0}}));

  const Mesh coarse{.bricks = {15, 6, 6}, .sides = {0.02, 0.02, 0.02}}, fine{.bricks = {30, 12, 12}};
  TiedModel model(model_of(coarse));
  int second = model.append(model_of(fine));
  for (auto [part, y, z] : grid(3, 13, 13)) {
    vector<sparse::Leader> leaders;
    for (auto [_, j, k] : grid(1, 2, 2)) leaders.push_back({far_unknown(coarse, (y + j) / 2, (z + k) / 2) + part, 0.25});
    model.tie(second + 3 * fine.node_at(0, y, z) + part, leaders);
  }
  gains_from_levels("unlike meshes", 2, std::move(model));
}

static void a_solid_that_gains_nothing_loses_nothing() {
  TiedModel model(model_of({.bricks = {30, 6, 6}, .numbering = Numbering::by_component}));
  model.tie(model.loads.size() - 1, {{int64_t(model.loads.size()) - 2, 1}});
  System system(std::move(model));
  EXPECT(system.solve(system.best_work()).x == system.solve(system.least_work()).x);
}

static void a_loose_model_is_singular_as_soon(TiedModel model) {
  System system(std::move(model));
  int64_t held = system.solve(system.best_work()).iterations;
  system.model.fixed.clear();
  system.expect_singular(system.best_work(), 2 * held);
}

int main() {
  glued_grids_are_one();
  an_edge_repeats();
  an_edge_follows_one_unknown();
  a_bar_bends_in_three_forms();
  a_leader_may_have_any_number_of_followers();
  other_sheets_gain_too();
  other_solids_gain_too();
  a_solid_that_gains_nothing_loses_nothing();
  a_loose_model_is_singular_as_soon(glued_grids(151, 150, 0.3));
  a_loose_model_is_singular_as_soon(grid_with_terminal(100, 2'000));
  a_loose_model_is_singular_as_soon(glued_meshes({.bricks = {30, 10, 10}}));
  a_loose_model_is_singular_as_soon(bar_with_a_plate({.bricks = {60, 12, 12}}));
  std::puts("The tied models were solved or explained.");
}
