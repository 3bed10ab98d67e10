// Checks that more work helps models with one unknown at each node, where they aren't even meshes.
#include <set>

#include "ties.hpp"

using std::vector;

struct System {
  Model model;
  sparse::Matrix matrix;

  explicit System(Model given) : model(std::move(given)), matrix(model.entries.assemble()) {}

  size_t size() const { return model.loads.size(); }
  size_t best_work() const { return sparse::best_work_size(matrix); }
  std::set<size_t> more_work() const { return {sparse::work_size(size()), best_work()}; }

  vector<double> solve(size_t work_size, int64_t max_iterations) const {
    vector<double> x(size()), work(work_size, NAN);
    sparse::solve(matrix, model.loads, model.fixed, x, work, {.max_iterations = max_iterations});
    return x;
  }
};

static void a_main_has_a_branch_at_each_junction() {
  Model model = with_edge_fixed(linked_grid(20'000, 1), 20'000, 300);
  for (int junction = 0; junction < 20'000; junction++) model.link(junction, model.add_unknowns(1), 1);
  model.loads.back() = 0.1;
  System system(model);
  for (size_t work_size : system.more_work()) {
    vector<double> x = system.solve(work_size, 100);
    for (int junction = 0; junction < 20'000; junction++) EXPECT(std::abs(x[junction] - (300 + 0.1 * junction)) <= 0.1);
    EXPECT(std::abs(x.back() - 2'300) <= 0.1);
  }
}

static void a_sheet_has_two_ends_at_each_node() {
  Model model = loaded_sheet(500, 500);
  for (int end = 0; end < 500'000; end++) model.link(end % 250'000, model.add_unknowns(1), 1);
  System system(model);
  for (size_t work_size : system.more_work()) {
    vector<double> x = system.solve(work_size, 100);
    for (size_t at = 0; at < x.size(); at++) EXPECT(std::abs(x[at] - (300 + 0.1 * (at % 500))) <= 0.01);
  }
}

static void the_best_work_suits_stretched_cells() {
  for (double strength : {1e4, 100.0}) {
    System system(loaded_sheet(1'000, 1'000, strength));
    vector<double> x = system.solve(system.best_work(), 40);
    for (size_t at = 0; at < x.size(); at++) EXPECT(std::abs(x[at] - (300 + 0.1 * (at % 1'000))) <= 0.01);
  }
  EXPECT(System(loaded_sheet(1'000, 1'000)).best_work() == 14'000'000);
}

// A main, a sheet or a random tree, with branches of several lengths and strengths. It may be numbered
// at random.
static Model draw_network(int seed) {
  std::mt19937_64 random(seed);
  auto between = [&](int low, int high) { return low + int(random() % (high - low + 1)); };
  Model model = seed % 3 == 0 ? loaded_sheet(between(5'000, 9'000), 1)
                : seed % 3 == 1 ? loaded_sheet(between(150, 200), between(40, 80)) : loaded_sheet(2, 1);
  for (int reach = 3 << between(0, 14), node = 2; seed % 3 == 2 && node < 30'000; node++) {
    model.link(node - between(1, std::min(node, reach)), model.add_unknowns(1), 1);
  }

  int stems = model.loads.size(), count = between(1, 3), longest = between(1, 6), shortest = between(1, longest);
  double strength = std::pow(10, between(-2, 1)), unevenness = between(0, 1);
  for (int branch = 0; branch < count * stems; branch++) {
    for (int left = between(shortest, longest), last = branch % stems; left > 0; left--) {
      int next = model.add_unknowns(1);
      model.link(std::exchange(last, next), next, strength * (1 + unevenness * between(0, 99) / 50));
    }
    model.loads.back() = 1e-4 * between(0, 9);
  }
  return seed / 3 % 2 ? scrambled(model) : model;
}

// The diagonal alone takes a thousand iterations or far more on these.
static void any_network_gains(int seed) {
  System system(draw_network(seed));
  for (size_t work_size : system.more_work()) system.solve(work_size, 300);
}

// `sh test/gains.sh COUNT` draws that many models.
int main(int argc, char **argv) {
  for (int seed = 0; seed < (argc > 1 ? std::atoi(argv[1]) : 24); seed++) {
    if (argc > 1) std::fprintf(stderr, "seed %d\n", seed);
    any_network_gains(seed);
  }

  a_main_has_a_branch_at_each_junction();
  a_sheet_has_two_ends_at_each_node();
  the_best_work_suits_stretched_cells();
  std::puts("The models gained from more work.");
}
