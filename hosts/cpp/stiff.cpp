// Solves models in which a penalty or one stiff part has far larger forces than the rest.
#include <set>

#include "meshes.hpp"

using std::vector;

struct System {
  Model model;
  sparse::Matrix matrix;

  explicit System(Model given) : model(std::move(given)), matrix(model.entries.assemble()) {}

  size_t size() const { return model.loads.size(); }
  size_t least_work() const { return sparse_min_work_per_unknown * size(); }
  std::set<size_t> work_sizes() const { return {least_work(), sparse::work_size(size()), sparse::best_work_size(matrix)}; }

  sparse::Report solve(vector<double> &x, size_t work_size, sparse::Options options = {}) const {
    vector<double> work(work_size, NAN);
    return sparse::solve(matrix, model.loads, model.fixed, x, work, options);
  }
};

// Its edge x = 0 is at 300, and the heat that enters opposite brings that edge to 350.
static Model warm_sheet() {
  Model model = with_edge_fixed(linked_grid(300, 300), 300, 300);
  for (int y = 0; y < 300; y++) model.loads[300 * y + 299] = 50.0 / 299;
  return model;
}

static void solves_a_sheet_held_by(double penalty) {
  System system(with_penalties(warm_sheet(), penalty));
  for (size_t work_size : system.work_sizes()) {
    vector<double> x(system.size());
    sparse::Report report = system.solve(x, work_size);
    for (size_t node = 0; node < x.size(); node++) EXPECT(std::abs(x[node] - (300 + 50.0 * (node % 300) / 299)) < 0.05);
    EXPECT(work_size == system.least_work() || report.iterations < 250);
  }
}

static void says_which_test_is_unmet() {
  System system(with_penalties(warm_sheet(), 1e20));
  for (size_t work_size : system.work_sizes()) {
    vector<double> x(system.size());
    sparse::Failure failure = thrown_by([&] { system.solve(x, work_size, {.max_iterations = 3}); });
    EXPECT(failure.problem.kind == sparse_Problem_out_of_iterations && x == vector<double>(system.size()));

    double figure = 0, limit = 0;
    std::sscanf(failure.what(), "max_iterations was reached: after 3 iterations the scaled error is %lf, and the "
                                "scaled tolerance is %lf", &figure, &limit);
    EXPECT(figure == failure.problem.out_of_iterations.scaled_error && figure > limit && limit > 0);
  }
}

static void moves_a_bar_held_by_penalties() {
  Model model = steel_bar(60, 10);
  std::ranges::fill(model.loads, 0);
  auto motion = [](size_t unknown) { return unknown % 3 == 2 ? 1e-3 : 0; };
  for (sparse::Fixed &given : model.fixed) given.value = motion(given.unknown);

  System system(with_penalties(model, 1e20));
  for (size_t work_size : system.work_sizes()) {
    vector<double> x(system.size());
    system.solve(x, work_size);
    for (size_t unknown = 0; unknown < x.size(); unknown++) EXPECT(std::abs(x[unknown] - motion(unknown)) < 1e-6);
  }
}

static void takes_no_longer_on_an_ordinary_sheet() {
  System system(warm_sheet());
  vector<double> x(system.size());
  EXPECT(system.solve(x, sparse::work_size(system.size())).iterations <= 24);
}

// A sheet or a solid with known values on one side. It may be large and numbered at random.
static Model draw_model(int seed) {
  std::mt19937_64 random(seed);
  auto between = [&](int low, int high) { return low + int(random() % (high - low + 1)); };
  bool is_large = seed % 8 == 0;
  int width = is_large ? 330 : between(20, 90), height = is_large ? 310 : between(20, 90);
  Model model = seed % 2 ? model_of({.bricks = {between(8, 30), between(6, 20), 3 * between(0, 1)}})
                         : with_edge_fixed(linked_grid(width, height), width, 0);
  double size = seed % 2 ? 1e-6 : 100;
  for (sparse::Fixed &given : model.fixed) given.value = size * between(900, 1100) / 999;
  model.loads.back() += 1;
  return is_large ? scrambled(model) : model;
}

// However large the penalty, it gives the answer that fixing those unknowns does.
static void penalties_act_as_fixed_values(int seed) {
  Model model = draw_model(seed);
  System fixed(model);
  vector<double> expected(fixed.size());
  fixed.solve(expected, sparse::work_size(fixed.size()));

  double penalty = std::ranges::max(fixed.matrix.values) * std::pow(10, 8 + seed * 7 % 90);
  double largest = std::ranges::max(expected);
  System system(with_penalties(model, penalty));
  for (size_t work_size : system.work_sizes()) {
    vector<double> x(system.size());
    system.solve(x, work_size);
    for (size_t at = 0; at < x.size(); at++) EXPECT(std::abs(x[at] - expected[at]) < 1e-4 * largest);
  }
}

// `sh test/stiff.sh COUNT` draws that many models.
int main(int argc, char **argv) {
  for (int seed = 0; seed < (argc > 1 ? std::atoi(argv[1]) : 40); seed++) penalties_act_as_fixed_values(seed);
  for (double penalty : {1e8, 1e12, 1e20, 1e30}) solves_a_sheet_held_by(penalty);
  says_which_test_is_unmet();
  moves_a_bar_held_by_penalties();
  takes_no_longer_on_an_ordinary_sheet();
  std::puts("The stiff models were solved.");
}
