// Checks that more work helps models with one unknown at each node, be they networks or stretched cells.
#include "system.hpp"

using std::vector;

static void a_main_has_a_branch_at_each_junction() {
  Model model = with_edge_fixed(linked_grid(20'000, 1), 20'000, 300);
  for (int junction = 0; junction < 20'000; junction++) model.link(junction, model.add_unknowns(1), 1);
  model.loads.back() = 0.1;
  System system(model);
  for (size_t work_size : system.more_work()) {
    vector<double> x = system.solve(work_size, {.max_iterations = 100}).x;
    for (int junction = 0; junction < 20'000; junction++) EXPECT(std::abs(x[junction] - (300 + 0.1 * junction)) <= 0.1);
    EXPECT(std::abs(x.back() - 2'300) <= 0.1);
  }
}

static void a_sheet_has_two_ends_at_each_node() {
  Model model = loaded_sheet(500, 500);
  for (int end = 0; end < 500'000; end++) model.link(end % 250'000, model.add_unknowns(1), 1);
  System system(model);
  for (size_t work_size : system.more_work()) {
    vector<double> x = system.solve(work_size, {.max_iterations = 100}).x;
    for (size_t at = 0; at < x.size(); at++) EXPECT(std::abs(x[at] - (300 + 0.1 * (at % 500))) <= 0.01);
  }
}

static void the_best_work_suits_stretched_cells() {
  for (double strength : {1e4, 100.0}) {
    System system(loaded_sheet(1'000, 1'000, strength));
    vector<double> x = system.solve(system.best_work(), {.max_iterations = 40}).x;
    for (size_t at = 0; at < x.size(); at++) EXPECT(std::abs(x[at] - (300 + 0.1 * (at % 1'000))) <= 0.01);
  }
  EXPECT(System(loaded_sheet(1'000, 1'000)).best_work() == 14'000'000);
}

// A link is weak if it's under a quarter of the strongest. A small model gets no levels either way.
static void cells_are_stretched_past_four_to_one() {
  System even(loaded_sheet(100, 100, 4)), stretched(loaded_sheet(100, 100, 5));
  EXPECT(sparse::best_work_size(even.matrix) == 140'000 && sparse::best_work_size(stretched.matrix) == 280'000);
  EXPECT(sparse::best_tied_work_size(stretched.matrix, {}) == 280'000);

  for (System *system : {&even, &stretched}) system->model.tie(1, {{2, 1}});
  EXPECT(even.least_work() == 80'003 && stretched.least_work() == 80'003);
  EXPECT(stretched.best_work() == even.best_work() + 140'000);

  EXPECT(System(loaded_sheet(31, 32, 5)).best_work() == 5'952);
}

// A main, a sheet or a random tree, with branches of several lengths and strengths. It may be numbered
// at random.
static Model draw_network(int seed) {
  Random random(seed);
  Model model = seed % 3 == 0 ? loaded_sheet(random.between(5'000, 9'000), 1)
                : seed % 3 == 1 ? loaded_sheet(random.between(150, 200), random.between(40, 80)) : loaded_sheet(2, 1);
  for (int reach = 3 << random.between(0, 14), node = 2; seed % 3 == 2 && node < 30'000; node++) {
    model.link(node - random.between(1, std::min(node, reach)), model.add_unknowns(1), 1);
  }

  int stems = model.loads.size(), count = random.between(1, 3);
  int longest = random.between(1, 6), shortest = random.between(1, longest);
  double strength = std::pow(10, random.between(-2, 1)), unevenness = random.between(0, 1);
  for (int branch = 0; branch < count * stems; branch++) {
    for (int left = random.between(shortest, longest), last = branch % stems; left > 0; left--) {
      int next = model.add_unknowns(1);
      model.link(std::exchange(last, next), next, strength * (1 + unevenness * random.between(0, 99) / 50));
    }
    model.loads.back() = 1e-4 * random.between(0, 9);
  }
  return seed / 3 % 2 ? scrambled(model) : model;
}

// The diagonal alone takes a thousand iterations or far more on these.
static void any_network_gains(int seed) {
  System system(draw_network(seed));
  for (size_t work_size : system.more_work()) system.solve(work_size, {.max_iterations = 300});
}

// A sheet or a box of cells, with a link across each face. They're stretched along one axis or two, in
// all of it or most. It may be numbered at random, and have a tie.
static TiedModel draw_cells(int seed, double stretch) {
  Random random(seed);
  bool is_box = seed % 2;
  const int side = is_box ? random.between(30, 50) : random.between(150, 350), steps[] = {1, side, side * side};
  int strong_axes = is_box ? random.between(1, 6) : random.between(1, 2);
  int even_layers = random.between(0, 1) * side / 4, unevenness = random.between(0, 1);
  Model model("cells", steps[2] * (is_box ? side : 1), 0);
  for (int node = 0; node < int(model.loads.size()); node++) {
    for (int axis = 0; axis < 3; axis++) {
      bool is_strong = strong_axes >> axis & 1 && node / side % side >= even_layers;
      double material = 1 + unevenness * random.between(0, 99) / 100.0;
      if (node / steps[axis] % side > 0) model.link(node, node - steps[axis], material * (is_strong ? stretch * stretch : 1));
    }
    model.loads[node] = 1;
  }

  model = with_edge_fixed(model, side, 0);
  TiedModel tied(seed / 2 % 3 == 1 ? scrambled(model) : model);
  if (seed / 2 % 3 == 2) tied.tie(1, {{2, 1}});
  return tied;
}

// However much more work it's given, it doesn't save a third of the iterations.
static void no_size_beats_the_best(int seed) {
  System system(draw_cells(seed, seed % 5 ? 10 * (seed % 5) : 100));
  auto iterations_with = [&](size_t work_size) { return system.solve(work_size, {.relative_tolerance = 1e-5}).report.iterations; };
  size_t best = system.best_work();
  EXPECT(2 * iterations_with(best) < 3 * iterations_with(5 * best));
}

static void even_cells_take_no_more_work(int seed) {
  std::mt19937_64 random(seed);
  auto is_plain = [](Model model) {
    size_t size = model.loads.size();
    return size >= 100'000 || System(std::move(model)).best_work() == sparse::work_size(size);  // It isn't renumbered.
  };
  EXPECT(is_plain(draw_cells(seed, 1)));

  // Each link is one of two materials, or anything between them.
  double contrast = std::pow(10, 1 + seed % 6);
  auto material = [&](int, int, int) { return std::pow(contrast, seed % 4 ? random() % 100 / 100.0 : random() % 2); };
  EXPECT(is_plain(linked_grid(60, 60, material)));

  int degree = 1 + seed % 3, count = (seed % 2 ? 12 : 42) / degree;
  EXPECT(is_plain(model_of({.bricks = {count, count, seed % 2 * count}, .is_solid = seed % 7 == 0, .degree = degree,
                            .jitter = 0.1 * (seed / 3 % 3) / degree, .contrast = seed % 5 ? contrast : 1})));
}

// `sh test/gains.sh COUNT` draws that many models.
int main(int argc, char **argv) {
  for (int seed = 0; seed < (argc > 1 ? std::atoi(argv[1]) : 24); seed++) {
    if (argc > 1) std::fprintf(stderr, "seed %d\n", seed);
    no_size_beats_the_best(seed);
    even_cells_take_no_more_work(seed);
    any_network_gains(seed);
  }

  a_main_has_a_branch_at_each_junction();
  a_sheet_has_two_ends_at_each_node();
  the_best_work_suits_stretched_cells();
  cells_are_stretched_past_four_to_one();
  std::puts("The models gained from more work.");
}
