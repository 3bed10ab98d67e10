// Checks that more work helps models with one unknown at each node, where they aren't even meshes.
#include <set>

#include "ties.hpp"

using std::vector;

struct System {
  Model model;
  sparse::Matrix matrix;

  explicit System(Model given) : model(std::move(given)), matrix(model.entries.assemble()) {}

  size_t size() const { return model.loads.size(); }
  size_t best_work() const { return sparse::best_work_size(matrix); }
  std::set<size_t> more_work() const { return {sparse::work_size(size()), best_work()}; }

  vector<double> solve(size_t work_size, int64_t max_iterations) const {
    vector<double> x(size()), work(work_size, NAN);
    sparse::solve(matrix, model.loads, model.fixed, x, work, {.max_iterations = max_iterations});
    return x;
  }
};

static void a_main_has_a_branch_at_each_junction() {
  Model model = with_edge_fixed(linked_grid(20'000, 1), 20'000, 300);
  for (int junction = 0; junction < 20'000; junction++) model.link(junction, model.add_unknowns(1), 1);
  model.loads.back() = 0.1;
  System system(model);
  for (size_t work_size : system.more_work()) {
    vector<double> x = system.solve(work_size, 100);
    for (int junction = 0; junction < 20'000; junction++) EXPECT(std::abs(x[junction] - (300 + 0.1 * junction)) <= 0.1);
    EXPECT(std::abs(x.back() - 2'300) <= 0.1);
  }
}

static void a_sheet_has_two_ends_at_each_node() {
  Model model = loaded_sheet(500, 500);
  for (int end = 0; end < 500'000; end++) model.link(end % 250'000, model.add_unknowns(1), 1);
  System system(model);
  for (size_t work_size : system.more_work()) {
    vector<double> x = system.solve(work_size, 100);
    for (size_t at = 0; at < x.size(); at++) EXPECT(std::abs(x[at] - (300 + 0.1 * (at % 500))) <= 0.01);
  }
}

int main() {
  a_main_has_a_branch_at_each_junction();
  a_sheet_has_two_ends_at_each_node();
  std::puts("The models gained from more work.");
}
