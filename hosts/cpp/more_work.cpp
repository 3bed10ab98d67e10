// Checks that more work does a solid no harm, however its unknowns are numbered, and that it helps
// the models that it should. slow/more_work.sh runs the largest ones.
#include "system.hpp"

using enum Numbering;

// Leaves out the coefficients that are zero, or are no more than this fraction of the largest.
static System without_zeros(System system, double fraction) {
  const sparse::Matrix &matrix = system.matrix;
  double limit = fraction * std::ranges::max(matrix.values);
  Entries kept(system.size());
  for (size_t row = 0; row < system.size(); row++) {
    for (int64_t k = matrix.row_starts[row]; k < matrix.row_starts[row + 1]; k++) {
      if (std::abs(matrix.values[k]) > limit) kept.add(row, matrix.columns[k], matrix.values[k]);
    }
  }
  system.model.entries = kept;
  return System(std::move(system.model));
}

static Mesh panel() { return {.bricks = {50, 50, 4}, .sides = {0.025, 0.025, 0.005}, .numbering = by_component}; }
static Mesh rubber(Numbering numbering) { return {.bricks = {100, 16, 16}, .poisson = 0.499, .numbering = numbering}; }
static Mesh bar(Numbering numbering) { return {.bricks = {160, 24, 24}, .numbering = numbering}; }
static Mesh block(double length) { return {.bricks = {60, 60, 60}, .sides = {length, 1, 1}, .is_solid = false}; }

static bool is_right_to_six_digits(double found, double expected) {
  return std::abs(found - expected) <= std::pow(10, std::floor(std::log10(expected)) - 5);
}

static void is_solved(const char *name, const Mesh &mesh, double tip, int64_t iterations_under = INT64_MAX) {
  MeshModel model = model_of(mesh);
  const int at_tip = model.tip;
  System system(std::move(model));
  for (size_t work_size : system.more_work()) {
    Outcome outcome = system.solve(work_size);
    std::printf("%s: %lld iterations, %.2f s\n", name, static_cast<long long>(outcome.report.iterations), outcome.seconds);
    EXPECT(is_right_to_six_digits(outcome.x[at_tip], tip) && outcome.report.iterations < iterations_under);
  }
}

// The machine's speed drifts, so this compares the best times of three, which are taken in turn.
static void takes_at_most_a_quarter_longer(const char *name, const Mesh &mesh, double tip) {
  MeshModel model = model_of(mesh);
  const int at_tip = model.tip;
  System system(std::move(model));
  for (size_t work_size : system.more_work()) {
    double least = INFINITY, more = INFINITY;
    for (int turn = 0; turn < 3; turn++) {
      least = std::min(least, system.solve(system.least_work()).seconds);
      Outcome outcome = system.solve(work_size);
      more = std::min(more, outcome.seconds);
      EXPECT(is_right_to_six_digits(outcome.x[at_tip], tip));
    }
    std::printf("%s: %.2f s with %zu doubles for each unknown, and %.2f s with the least\n", name, more,
                work_size / system.size(), least);
    EXPECT(more <= 1.25 * least);
  }
}

static void the_limit_counts_every_iteration() {
  System system(model_of(panel()));
  for (size_t work_size : system.more_work()) {
    Outcome outcome = system.fail_as(sparse_Problem_out_of_iterations, work_size, {.max_iterations = 500});
    EXPECT(outcome.failure->problem.out_of_iterations.iterations == 500);
  }
}

// Draws a mesh of some thousands of unknowns, which may be plane or, if it's solid, a single layer.
static Mesh draw_mesh(int seed, bool is_solid, Numbering numbering) {
  std::mt19937_64 random(seed);
  auto pick = [&]<class T>(std::initializer_list<T> choices) { return choices.begin()[random() % choices.size()]; };
  Mesh mesh{.bricks = {0, 0, pick({0, is_solid ? 1 : 3, 2, 6})}, .is_solid = is_solid, .numbering = numbering};
  mesh.degree = is_solid ? pick({1, 1, 1, 2}) : pick({1, 1, 2, 3});

  // Three nodes would lose an unknown at once, which leaves all the others side by side.
  if (numbering == with_rollers && mesh.bricks[2] == 1) mesh.degree = 1;

  mesh.sides[random() % 3] *= pick({1.0, 1.0, 0.5, 2.0});
  mesh.poisson = pick({0.0, 0.25, 0.3, 0.45});
  mesh.jitter = pick({0.0, 0.0, 0.2}) / mesh.degree;
  mesh.contrast = pick({1.0, 1.0, 10.0});
  while (mesh.parts() * mesh.node_count() < 4'000) mesh.bricks[random() % 3 == 0]++;
  return mesh;
}

// Checks each outcome of more work against the least work's.
template <class Check>
static void expect_of(const System &system, int seed, Check holds) {
  Outcome least = system.solve(system.least_work(), {.relative_tolerance = 1e-6});
  for (size_t work_size : system.more_work()) {
    Outcome more = system.solve(work_size, {.relative_tolerance = 1e-6});
    if (!holds(more, least)) {
      std::fprintf(stderr, "seed %d: %lld iterations, and %lld with the least work\n", seed,
                   static_cast<long long>(more.report.iterations), static_cast<long long>(least.report.iterations));
    }
    EXPECT(holds(more, least));
  }
}

// An iteration with levels costs about twice as much. So more work has to halve the iterations, or
// else do just what the least work does. Either way, any limit that the least meets is enough.
static bool does_no_harm(const Outcome &more, const Outcome &least) {
  bool is_the_same = more.report.iterations == least.report.iterations && more.x == least.x;
  return is_the_same || 2 * more.report.iterations < least.report.iterations;
}

// Doing without levels everywhere would do no harm, but would fail these two.
static bool uses_levels(const Outcome &more, const Outcome &least) { return more.x != least.x; }
static bool gains(const Outcome &more, const Outcome &least) { return more.report.iterations < least.report.iterations; }

static void try_drawn_meshes(int rounds) {
  for (int round = 0, seed = 0; round < rounds; round++) {
    for (Numbering numbering : {by_component, one_more, with_rollers, shuffled, parts_shuffled}) {
      seed++;
      expect_of(System(model_of(draw_mesh(seed, true, numbering))), seed, does_no_harm);
    }
    for (Numbering numbering : {by_node, nodes_shuffled, without_clamped}) {
      seed++;
      expect_of(System(model_of(draw_mesh(seed, true, numbering))), seed, uses_levels);
    }
    for (Numbering numbering : {by_node, shuffled}) {
      seed++;
      expect_of(System(model_of(draw_mesh(seed, false, numbering))), seed, gains);
    }

    // Without its zeros, README.md only answers for a solid of equal linear elements.
    Mesh mesh = draw_mesh(++seed, true, round % 3 == 0 ? shuffled : by_component);
    for (int &count : mesh.bricks) count *= mesh.degree;
    mesh.degree = 1, mesh.jitter = 0, mesh.contrast = 1;
    expect_of(without_zeros(System(model_of(mesh)), round % 2 * 1e-12), seed, does_no_harm);
  }
}

// A single layer's two faces have rows with the same columns, as a solid's directions do.
static void heat_in_one_layer_gains() {
  for (double thickness : {0.3, 1.0, 3.0}) {
    for (Numbering numbering : {by_node, shuffled}) {
      Mesh mesh{.bricks = {50, 1, 50}, .sides = {1, thickness, 1}, .is_solid = false, .numbering = numbering};
      expect_of(System(model_of(mesh)), 0, gains);
    }
  }
}

int main(int argc, char **argv) {
  if (argc > 1 && argv[1] == std::string("slow")) {
    is_solved("panel by component", panel(), 2.20980e-3);
    is_solved("rubber by component", rubber(by_component), 2.40338e-5);
    is_solved("rubber with one more", rubber(one_more), 2.40338e-5);
    is_solved("rubber by node", rubber(by_node), 2.40338e-5, 1'600);
    takes_at_most_a_quarter_longer("bar by component", bar(by_component), 2.36505e-5);
    takes_at_most_a_quarter_longer("bar with one more", bar(one_more), 2.36505e-5);
    takes_at_most_a_quarter_longer("bar shuffled", bar(shuffled), 2.36505e-5);
    try_drawn_meshes(60);
    return 0;
  }

  try_drawn_meshes(5);
  heat_in_one_layer_gains();
  is_solved("bar by node", bar(by_node), 2.36505e-5, 100);
  is_solved("heat in cubes", block(1), 3.49784, 80);
  is_solved("heat in long bricks", block(2), 2.59763, 80);
  is_solved("heat in flat bricks", block(0.25), 4.32610, 80);
  the_limit_counts_every_iteration();
}
