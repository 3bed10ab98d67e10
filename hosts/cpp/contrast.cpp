// Solves large sheets of very unequal materials, numbered at random. With the best work those are
// renumbered, which rounds their coefficients, and a strong link's rounding can outweigh a weak link.
#include "models.hpp"

using std::vector;

// Node `x * width + y` is linked to the ones before it by `conductance(x, y)`. The first line of
// nodes is held at 0, and the last at 1.
template <class Conductance>
static Model sheet(int length, int width, Conductance conductance) {
  Model model("sheet", length * width, size_t{8} * length * width);
  for (int node = 0; node < length * width; node++) {
    int x = node / width, y = node % width;
    auto link = [&](int other) {
      double value = conductance(x, y);
      model.entries.add(node, node, value), model.entries.add(node, other, -value);
      model.entries.add(other, node, -value), model.entries.add(other, other, value);
    };
    if (x > 0) link(node - width);
    if (y > 0) link(node - 1);
    if (x == 0 || x == length - 1) model.fixed.push_back({node, x == 0 ? 0.0 : 1.0});
  }
  return scrambled(model);
}

// Two bands of metal part three equal ones of insulator, each of which takes a third of the drop.
static void solves_bands_of_metal() {
  Model model = sheet(15001, 8, [](int x, int) { return (x - 1) / 3000 % 2 ? 0.8e5 : 0.8; });
  sparse::Matrix matrix = model.entries.assemble();
  for (size_t work_size : {sparse::work_size(model.loads.size()), sparse::best_work_size(matrix)}) {
    vector<double> x(model.loads.size()), work(work_size, NAN);
    sparse::Report report = sparse::solve(matrix, model.loads, model.fixed, x, work, {.relative_tolerance = 1e-6});
    std::printf("bands of metal: %lld iterations\n", static_cast<long long>(report.iterations));

    std::ranges::sort(x);
    EXPECT(std::abs(x[8 * 4500] - 1.0 / 3) < 1e-3 && std::abs(x[8 * 10500] - 2.0 / 3) < 1e-3);
  }
}

int main() { solves_bands_of_metal(); }
