// Gives the library large inputs that no mesh would, for the parts that aren't proved never to panic:
// assembly's sorts, the coarser levels and renumbering. A panic throws std::logic_error, which ends
// this program. `sh test/odd.sh FIRST COUNT` tries those seeds, and names each.
#include <algorithm>
#include <cmath>
#include <cstring>
#include <random>
#include <tuple>

#include "testing.hpp"

using std::vector;

struct Draws {
  std::mt19937_64 engine;

  int below(int limit) { return engine() % limit; }
  double fraction() { return std::ldexp(engine() >> 11, -53); }
  int one_of(std::initializer_list<int> choices) { return choices.begin()[below(choices.size())]; }
};

// The rows may be crowded together, mostly empty, in order, or in runs of about the length that
// assembly moves at once. The values are whole, so their plain sums are exact.
static void assembles_lopsided_entries(Draws &draws) {
  int size = draws.one_of({1, 2, 513, 70'000, 1'000'000}), count = draws.one_of({513, 40'001, 65'536, 300'000});
  int shape = draws.below(6), run = draws.one_of({1, 7, 8, 9, 24}), row = 0;
  int width = std::min(size, draws.one_of({3, 600, size}));
  Entries entries(size);
  vector<std::tuple<int, int, double>> given, expected, found;
  for (int k = 0; k < count; k++) {
    int in_order = int64_t{k} * size / count, any = draws.below(size);
    int choices[] = {any, in_order, size - 1 - in_order, any >> draws.below(20), k % 50 ? size - 1 : any, size / 2};
    if (k % run == 0) row = choices[shape];
    entries.add(row, draws.below(width) * (size / width), draws.below(9) - 4);
    given.emplace_back(row, entries.columns.back(), entries.values.back());
  }

  std::ranges::sort(given);
  for (auto [row, column, value] : given) {
    bool is_new = expected.empty() || get<0>(expected.back()) != row || get<1>(expected.back()) != column;
    if (is_new) expected.emplace_back(row, column, 0);
    get<2>(expected.back()) += value;
  }

  sparse_limit_threads(draws.one_of({1, 3, 4}));
  sparse::Matrix matrix = entries.assemble();
  for (row = 0; row < size; row++) {
    for (int64_t k = matrix.row_starts[row]; k < matrix.row_starts[row + 1]; k++) {
      found.emplace_back(row, matrix.columns[k], matrix.values[k]);
    }
  }
  EXPECT(found == expected);
}

// Springs join each node to near ones, to any, or to a few hubs. They may be of wildly different
// strengths, or negative, and a zero may be stored without its mirror image.
static Entries odd_network(Draws &draws, int nodes, int width) {
  int shape = draws.below(4), links = draws.one_of({1, 2, 14}), hubs = draws.one_of({1, 3, 40});
  if (nodes >= 100'000) shape = 1, links = std::min(links, 6);  // It's then worth renumbering.
  int spread = draws.one_of({1, 1, 30, 600}), scale = spread > 30 ? -300 : draws.one_of({0, 0, 0, -1030, -1000, 980});
  int negatives = draws.one_of({0, 0, 1, 20}), lone_zeros = draws.one_of({0, 0, 0, 50});
  double grounding = draws.one_of({0, 1, 1000}) / 1000.0;
  Entries entries(nodes * width);
  auto link = [&](int one, int other, double value) {
    for (int k = 0; k < width * width; k++) {
      entries.add(width * one + k / width, width * other + k % width, k / width == k % width ? value : value / 4);
    }
  };

  for (int node = 0; node < nodes; node++) {
    for (int k = 0; k < links; k++) {
      int choices[] = {(node + 1 + draws.below(40)) % nodes, draws.below(nodes), draws.below(hubs), node / 2};
      int other = choices[shape];
      double strength = std::ldexp(1 + draws.fraction(), scale + draws.below(spread));
      double coupling = draws.below(100) < negatives ? 3 * strength : -strength;
      link(node, node, strength * (1 + grounding)), link(other, other, strength);
      if (other != node) link(node, other, coupling), link(other, node, coupling);
    }
  }

  for (int k = 0; k < lone_zeros; k++) entries.add(k * width, draws.below(nodes * width), 0);
  return entries;
}

static bool have_same_bits(const vector<double> &one, const vector<double> &other) {
  return one.size() == other.size() && std::memcmp(one.data(), other.data(), 8 * one.size()) == 0;
}

// It may fail, but it has to keep the rules, and end alike on any threads, whatever `work` held.
static void solves_odd_network(Draws &draws, bool is_large) {
  int width = is_large ? 1 : draws.one_of({1, 1, 2, 3}), nodes = (is_large ? 100'000 : 1'000) + draws.below(4'000);
  int size = nodes * width, percent_fixed = draws.one_of({0, 1, 1, 50, 99});
  Entries entries = odd_network(draws, nodes, width);
  sparse::Matrix matrix = entries.assemble();
  vector<double> rhs(size), guess(size);
  vector<sparse::Fixed> fixed;
  for (int row = 0; row < size; row++) {
    rhs[row] = matrix.values[0] * (draws.fraction() - 0.5), guess[row] = draws.fraction();
    if (draws.below(100) < percent_fixed) fixed.push_back({row, row % 2 ? -0.0 : 0.25});
  }

  size_t least = sparse_min_work_per_unknown * size, best = sparse::best_work_size(matrix);
  size_t work_size = draws.below(3) ? least + draws.below(2 * (best - least)) : draws.one_of({1, 5}) * best;
  auto outcome = [&](int threads, double litter) {
    vector<double> x = guess, work(work_size, litter);
    sparse_limit_threads(threads);
    try {
      sparse::Report report = sparse::solve(matrix, rhs, fixed, x, work, {.max_iterations = 40});
      EXPECT(report.error <= report.tolerance && report.scaled_error <= report.scaled_tolerance);
      for (sparse::Fixed given : fixed) EXPECT(have_same_bits({x[given.unknown]}, {given.value}));
      return std::pair(std::to_string(report.iterations), x);
    } catch (const sparse::Failure &failure) {
      EXPECT(have_same_bits(x, guess) && failure.problem.kind != sparse_Problem_not_symmetric);
      return std::pair(std::string(failure.what()), x);
    }
  };

  auto alone = outcome(1, NAN), shared = outcome(draws.one_of({2, 3, 4}), 5e-324);
  EXPECT(alone.first == shared.first && have_same_bits(alone.second, shared.second));
}

int main(int argc, char **argv) {
  uint64_t first = argc > 2 ? std::atoi(argv[1]) : 0, count = argc > 2 ? std::atoi(argv[2]) : 200;
  for (uint64_t seed = first; seed < first + count; seed++) {
    if (argc > 2) std::fprintf(stderr, "seed %d\n", static_cast<int>(seed));
    Draws draws{std::mt19937_64(seed)};
    assembles_lopsided_entries(draws);
    solves_odd_network(draws, seed % 16 == 0);
  }
  std::printf("%d odd inputs were assembled and solved\n", static_cast<int>(count));
}
