// Solves large models in which some unknowns follow others.
#include <functional>

#include "system.hpp"

using std::vector;

// The limit on iterations is only for the best work.
static void expect_near(const char *name, const System &system, int64_t max_iterations, double tolerance,
                        std::function<double(int)> answer) {
  auto outcomes = solve_both(name, system);
  EXPECT(outcomes[1].report.iterations <= max_iterations);
  for (const Outcome &outcome : outcomes) {
    for (size_t at = 0; at < system.size(); at++) EXPECT(std::abs(outcome.x[at] - answer(at)) <= tolerance);
  }
}

static void glued_grids_are_one() {
  System system(glued_grids(301, 300));
  expect_near("glued grids", system, 60, 0.01, [](int node) { return (node < 301 * 300 ? 300 : 330) + 0.1 * (node % 301); });
  system.model.fixed.clear();
  expect_singular(system, system.try_solving(system.best_work(), {.max_iterations = 200}));
  expect_singular(system, system.try_solving(system.least_work()));
}

static void an_edge_repeats() {
  TiedModel model(linked_grid(401, 400));
  model.fixed = {{0, 300}};
  for (int y = 0; y < 400; y++) model.tie(401 * y + 400, {{401 * y, 1}}, 10);
  expect_near("repeating edge", System(std::move(model)), 60, 0.001, [](int node) { return 300 + node % 401 / 40.0; });
}

static void an_edge_follows_one_unknown() {
  System system(grid_with_terminal(201, 2'000));
  expect_near("terminal", system, 120, 0.001, [](int node) { return node == 201 * 2'000 ? 2 : 0.01 * (node % 201); });
}

static void a_bar_bends_in_three_forms() {
  const Mesh whole{.bricks = {120, 20, 20}}, half{.bricks = {60, 20, 20}};
  auto expect_tip = [](const char *name, TiedModel model, int tip, double motion) {
    auto outcomes = solve_both(name, System(std::move(model)));
    EXPECT(outcomes[1].report.iterations <= 280);
    for (const Outcome &outcome : outcomes) EXPECT(std::abs(outcome.x[tip] / motion - 1) <= 1e-5);
  };
  expect_tip("glued bar", glued_meshes(half), 3 * half.node_count() + far_unknown(half, 10, 10) + 2, 2.07359e-5);
  expect_tip("bar on a slope", bar_on_a_slope(whole), far_unknown(whole, 10, 10) + 2, 7.88969e-8);
  expect_tip("bar with a plate", bar_with_a_plate(whole), far_unknown(whole, 10, 10) + 2, 2.07376e-5);
}

// The middle sizes are small enough for a rewritten row, and too large for the levels.
static void a_leader_may_have_any_number_of_followers() {
  for (int count : {3, 30, 90, 250, 600, 1'000, 1'100}) {
    gains_from_levels("along an edge", 8, System(grid_with_terminal(std::max(150, 6'000 / count), count)));

    TiedModel model(heated_sheet(300));
    int leader = model.add_unknowns(1);
    vector<int> nodes(299 * 300);
    for (int at = 0; at < 299 * 300; at++) nodes[at] = at / 299 * 300 + at % 299 + 1;
    std::ranges::shuffle(nodes, std::mt19937_64(count));
    for (int node : std::span(nodes).first(count)) model.tie(node, {{leader, 1}});
    gains_from_levels("scattered", 5, System(std::move(model)));
  }
}

static void other_sheets_gain_too() {
  for (double weight : {-1.0, 2.0}) gains_from_levels("weighted seam", 8, System(glued_grids(151, 150, weight)));

  for (int side : {5, 20}) {
    TiedModel model(heated_sheet(200));
    for (int node = 0; node < 200 * 200; node++) {
      int x = node % 200, y = node / 200, leader = (y - y % side) * 200 + x - x % side;
      if (x / side % 2 && y / side % 2 && node != leader) model.tie(node, {{leader, 1}});
    }
    gains_from_levels("rigid islands", 8, System(std::move(model)));
  }

  for (int count : {32, 33, 30'000}) {
    TiedModel model(heated_sheet(200));
    vector<sparse::Leader> leaders;
    for (int k = 0; k < count; k++) leaders.push_back({k * (30'000 / count), 1.0 / count});
    model.tie(200 * 200 - 1, leaders);
    gains_from_levels("a mean", 8, System(std::move(model)));
  }

  // These ties would fill a rewritten matrix, which then has to do without them.
  TiedModel model(heated_sheet(100));
  for (int follower = 0; follower < 80; follower++) {
    vector<sparse::Leader> leaders;
    for (int k = 0; k < 32; k++) leaders.push_back({100 * follower + 3 * k, 1.0 / 32});
    model.tie(100 * 100 - 1 - follower, leaders);
  }
  gains_from_levels("many means", 5, System(std::move(model)));
}

// The far face's displacements along its last axis all equal one more unknown, so the last node isn't whole.
static TiedModel with_a_platen(const Mesh &mesh) {
  TiedModel model(model_of(mesh));
  int platen = model.add_unknowns(1);
  for (int last = far_unknown(mesh, 0, 0) + mesh.parts() - 1; last < platen; last += mesh.parts()) model.tie(last, {{platen, 1}});
  return model;
}

static void other_solids_gain_too() {
  gains_from_levels("platen", 2, System(with_a_platen({.bricks = {60, 12, 12}})));

  // Its 8,192 nodes fill the threads' blocks exactly, and the platen starts another.
  gains_from_levels("plane platen", 4, System(with_a_platen({.bricks = {127, 63, 0}})));

  const Mesh coarse{.bricks = {15, 6, 6}, .sides = {0.02, 0.02, 0.02}}, fine{.bricks = {30, 12, 12}};
  TiedModel model(model_of(coarse));
  int second = model.append(model_of(fine));
  for (auto [part, y, z] : grid(3, 13, 13)) {
    vector<sparse::Leader> leaders;
    for (auto [_, j, k] : grid(1, 2, 2)) leaders.push_back({far_unknown(coarse, (y + j) / 2, (z + k) / 2) + part, 0.25});
    model.tie(second + 3 * fine.node_at(0, y, z) + part, leaders);
  }
  gains_from_levels("unlike meshes", 2, System(std::move(model)));
}

static void a_solid_that_gains_nothing_loses_nothing() {
  TiedModel model(model_of({.bricks = {30, 6, 6}, .numbering = Numbering::by_component}));
  model.tie(model.loads.size() - 1, {{int64_t(model.loads.size()) - 2, 1}});
  System system(std::move(model));
  EXPECT(system.solve(system.best_work()).x == system.solve(system.least_work()).x);
}

static void a_loose_model_is_singular_as_soon(TiedModel model) {
  System system(std::move(model));
  int64_t held = system.solve(system.best_work()).report.iterations;
  system.model.fixed.clear();
  expect_singular(system, system.try_solving(system.best_work(), {.max_iterations = 2 * held}));
}

// The best size doesn't know the fixed unknowns, so only a solve finds every bad tie.
static void the_best_size_only_refuses_a_tie_that_is_outside() {
  System system(loaded_sheet(100, 100, 4));
  system.model.unload();
  system.model.tie(1, {{2, 1}});
  system.model.tie(3, {{10'000, 1}});
  sparse::Problem problem = thrown_by([&] { system.best_work(); }).problem;
  EXPECT(problem.kind == sparse_Problem_tie_outside && problem.tie_outside == 1);

  system.model.ties.clear();
  system.model.tie(0, {{2, 1}});
  EXPECT(system.fail_as(sparse_Problem_follower_fixed, system.best_work()).failure->problem.follower_fixed == 0);
}

int main() {
  glued_grids_are_one();
  an_edge_repeats();
  an_edge_follows_one_unknown();
  a_bar_bends_in_three_forms();
  a_leader_may_have_any_number_of_followers();
  other_sheets_gain_too();
  other_solids_gain_too();
  a_solid_that_gains_nothing_loses_nothing();
  a_loose_model_is_singular_as_soon(glued_grids(151, 150, 0.3));
  a_loose_model_is_singular_as_soon(grid_with_terminal(100, 2'000));
  a_loose_model_is_singular_as_soon(glued_meshes({.bricks = {30, 10, 10}}));
  a_loose_model_is_singular_as_soon(bar_with_a_plate({.bricks = {60, 12, 12}}));
  the_best_size_only_refuses_a_tie_that_is_outside();
  std::puts("The tied models were solved or explained.");
}
