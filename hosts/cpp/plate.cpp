// Finds the steady temperature of a square copper plate with a heater in it. The program keeps the
// physics and all the arrays, and the library does the algebra.
#include <algorithm>
#include <cstdio>
#include <vector>

#include "sparse.hpp"

constexpr int side = 201, nodes = side * side;
constexpr double conductance = 0.8;  // Watts per kelvin, between neighbors in a 2 mm sheet.

static void draw(const std::vector<double> &temperatures) {
  auto [coldest, hottest] = std::ranges::minmax(temperatures);
  for (int y = 0; y < side; y += 10) {
    for (int x = 0; x < side; x += 4) {
      double warmth = (temperatures[y * side + x] - coldest) / (hottest - coldest);
      std::putchar(" .:-=+*#%@"[static_cast<int>(9.99 * warmth)]);
    }
    std::putchar('\n');
  }
  std::printf("From %.1f C to %.1f C.\n", coldest, hottest);
}

int main() {
  // Each link between two nodes adds four entries. Their order doesn't matter, and nor do repeats.
  std::vector<int32_t> rows, columns;
  std::vector<double> values;
  auto link = [&](int a, int b) {
    rows.insert(rows.end(), {a, a, b, b});
    columns.insert(columns.end(), {a, b, a, b});
    values.insert(values.end(), {conductance, -conductance, -conductance, conductance});
  };

  std::vector<double> watts(nodes);
  for (int y = 0; y < side; y++) {
    for (int x = 0; x < side; x++) {
      int node = y * side + x;
      if (x > 0) link(node, node - 1);
      if (y > 0) link(node, node - side);
      if (110 <= x && x < 150 && 60 <= y && y < 100) watts[node] = 0.05;
    }
  }

  std::vector<int64_t> row_starts(nodes + 1);
  sparse::Matrix matrix = sparse::assemble(rows, columns, values, row_starts);
  std::printf("%zu entries became %zu coefficients.\n", values.size(), matrix.values.size());

  // If no temperature is fixed, the heat has nowhere to go and there's no steady state.
  std::vector<double> temperatures(nodes, 20.0), work(sparse::work_size(nodes));
  try {
    sparse::solve(matrix, watts, {}, temperatures, work);
  } catch (const sparse::Failure &failure) {
    std::printf("Insulated all round, %s.\n", failure.what());
  }

  // Water holds the left and bottom edges at 20 C. The failure left the guess ready to use again.
  std::vector<sparse::Fixed> cooled;
  for (int i = 0; i < side; i++) {
    cooled.push_back({.unknown = i * side, .value = 20.0});
    cooled.push_back({.unknown = (side - 1) * side + i, .value = 20.0});
  }

  sparse::Report report = sparse::solve(matrix, watts, cooled, temperatures, work);
  std::printf("Cooled on two edges, it took %lld iterations, and the error is %.1e W.\n",
              static_cast<long long>(report.iterations), report.error);
  draw(temperatures);
}
