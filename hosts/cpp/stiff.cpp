// Solves models in which a penalty or one stiff part has far larger forces than the rest.
#include <set>

#include "models.hpp"

using std::vector;

struct System {
  Model model;
  sparse::Matrix matrix;

  explicit System(Model given) : model(std::move(given)), matrix(model.entries.assemble()) {}

  size_t size() const { return model.loads.size(); }
  size_t least_work() const { return sparse_min_work_per_unknown * size(); }
  std::set<size_t> work_sizes() const { return {least_work(), sparse::work_size(size()), sparse::best_work_size(matrix)}; }

  sparse::Report solve(vector<double> &x, size_t work_size, sparse::Options options = {}) const {
    vector<double> work(work_size, NAN);
    return sparse::solve(matrix, model.loads, model.fixed, x, work, options);
  }
};

// Its edge x = 0 is at 300, and the heat that enters opposite brings that edge to 350.
static Model warm_sheet() {
  Model model = with_edge_fixed(linked_grid(300, 300), 300, 300);
  for (int y = 0; y < 300; y++) model.loads[300 * y + 299] = 50.0 / 299;
  return model;
}

static void solves_a_sheet_held_by(double penalty) {
  System system(with_penalties(warm_sheet(), penalty));
  for (size_t work_size : system.work_sizes()) {
    vector<double> x(system.size());
    sparse::Report report = system.solve(x, work_size);
    for (size_t node = 0; node < x.size(); node++) EXPECT(std::abs(x[node] - (300 + 50.0 * (node % 300) / 299)) < 0.05);
    EXPECT(work_size == system.least_work() || report.iterations < 250);
  }
}

static void moves_a_bar_held_by_penalties() {
  Model model = steel_bar(60, 10);
  std::ranges::fill(model.loads, 0);
  auto motion = [](size_t unknown) { return unknown % 3 == 2 ? 1e-3 : 0; };
  for (sparse::Fixed &given : model.fixed) given.value = motion(given.unknown);

  System system(with_penalties(model, 1e20));
  for (size_t work_size : system.work_sizes()) {
    vector<double> x(system.size());
    system.solve(x, work_size);
    for (size_t unknown = 0; unknown < x.size(); unknown++) EXPECT(std::abs(x[unknown] - motion(unknown)) < 1e-6);
  }
}

static void takes_no_longer_on_an_ordinary_sheet() {
  System system(warm_sheet());
  vector<double> x(system.size());
  EXPECT(system.solve(x, sparse::work_size(system.size())).iterations <= 24);
}

int main() {
  for (double penalty : {1e8, 1e12, 1e20, 1e30}) solves_a_sheet_held_by(penalty);
  moves_a_bar_held_by_penalties();
  takes_no_longer_on_an_ordinary_sheet();
  std::puts("The stiff models were solved.");
}
