// Gives the library large inputs that no mesh would, for the parts that aren't proved never to panic:
// assembly's sorts, the coarser levels, renumbering and rewriting. A panic throws std::logic_error,
// which ends this program.
// `sh test/odd.sh FIRST COUNT` tries those seeds, and names each.
#include <algorithm>
#include <cmath>
#include <random>
#include <tuple>
#include <utility>

#include "testing.hpp"

using std::vector;

struct Draws {
  std::mt19937_64 engine;

  int below(int limit) { return engine() % limit; }
  double fraction() { return std::ldexp(engine() >> 11, -53); }
  int one_of(std::initializer_list<int> choices) { return choices.begin()[below(choices.size())]; }
};

// The rows may be crowded together, mostly empty, in order, or in runs of about the length that
// assembly moves at once. The values are whole, so their plain sums are exact.
static void assembles_lopsided_entries(Draws &draws) {
  int size = draws.one_of({1, 2, 513, 70'000, 1'000'000}), count = draws.one_of({513, 40'001, 65'536, 300'000});
  int shape = draws.below(6), run = draws.one_of({1, 7, 8, 9, 24}), row = 0;
  int width = std::min(size, draws.one_of({3, 600, size}));
  Entries entries(size);
  vector<std::tuple<int, int, double>> given, expected, found;
  for (int k = 0; k < count; k++) {
    int in_order = int64_t{k} * size / count, any = draws.below(size);
    int choices[] = {any, in_order, size - 1 - in_order, any >> draws.below(20), k % 50 ? size - 1 : any, size / 2};
    if (k % run == 0) row = choices[shape];
    entries.add(row, draws.below(width) * (size / width), draws.below(9) - 4);
    given.emplace_back(row, entries.columns.back(), entries.values.back());
  }

  std::ranges::sort(given);
  for (auto [row, column, value] : given) {
    bool is_new = expected.empty() || get<0>(expected.back()) != row || get<1>(expected.back()) != column;
    if (is_new) expected.emplace_back(row, column, 0);
    get<2>(expected.back()) += value;
  }

  sparse_limit_threads(draws.one_of({1, 3, 4}));
  sparse::Matrix matrix = entries.assemble();
  for (row = 0; row < size; row++) {
    for (int64_t k = matrix.row_starts[row]; k < matrix.row_starts[row + 1]; k++) {
      found.emplace_back(row, matrix.columns[k], matrix.values[k]);
    }
  }
  EXPECT(found == expected);
}

// Springs join each node to near ones, to any, or to a few hubs. They may be of wildly different
// strengths, or negative, and a zero may be stored without its mirror image.
static Entries odd_network(Draws &draws, int nodes, int width) {
  int shape = draws.below(4), links = draws.one_of({1, 2, 14}), hubs = draws.one_of({1, 3, 40});
  if (nodes >= 100'000) shape = 1, links = std::min(links, 6);  // It's then worth renumbering.
  int spread = draws.one_of({1, 1, 30, 600}), scale = spread > 30 ? -300 : draws.one_of({0, 0, 0, -1030, -1000, 980});
  int negatives = draws.one_of({0, 0, 1, 20}), lone_zeros = draws.one_of({0, 0, 0, 50});
  double grounding = draws.one_of({0, 1, 1000}) / 1000.0;
  Entries entries(nodes * width);
  auto link = [&](int one, int other, double value) {
    for (int k = 0; k < width * width; k++) {
      entries.add(width * one + k / width, width * other + k % width, k / width == k % width ? value : value / 4);
    }
  };

  for (int node = 0; node < nodes; node++) {
    for (int k = 0; k < links; k++) {
      int choices[] = {(node + 1 + draws.below(40)) % nodes, draws.below(nodes), draws.below(hubs), node / 2};
      int other = choices[shape];
      double strength = std::ldexp(1 + draws.fraction(), scale + draws.below(spread));
      double coupling = draws.below(100) < negatives ? 3 * strength : -strength;
      link(node, node, strength * (1 + grounding)), link(other, other, strength);
      if (other != node) link(node, other, coupling), link(other, node, coupling);
    }
  }

  for (int k = 0; k < lone_zeros; k++) entries.add(k * width, draws.below(nodes * width), 0);
  return entries;
}

// Takes all the coefficients from some nodes, or single unknowns, and leaves zeros for some of them.
static vector<bool> leave_out(Draws &draws, Entries &entries, int width) {
  int size = entries.row_starts.size() - 1, run = draws.one_of({1, width, width, 500 * width});
  int percent = draws.one_of({1, 30, 99}), remains = draws.below(4);
  vector<bool> is_gone(size);
  for (int row = 0; row < size; row++) is_gone[row] = row % run ? is_gone[row - 1] : draws.below(100) < percent;

  Entries all = std::exchange(entries, Entries(size));
  for (size_t k = 0; k < all.rows.size(); k++) {
    int row = all.rows[k], column = all.columns[k];
    bool has_zero[] = {false, true, row == column, is_gone[row] && draws.below(2)};
    if (!is_gone[row] && !is_gone[column]) entries.add(row, column, all.values[k]);
    else if (has_zero[remains]) entries.add(row, column, 0);
  }
  return is_gone;
}

// Few unknowns follow others, or most do. Their leaders may be near, anywhere or one of a few hubs.
static vector<sparse::Tie> odd_ties(Draws &draws, int size, const vector<sparse::Fixed> &fixed, vector<sparse::Leader> &leaders) {
  vector<bool> is_fixed(size);
  for (sparse::Fixed given : fixed) is_fixed[given.unknown] = true;
  int per_thousand = draws.one_of({1, 30, 800}), shape = draws.below(3), spread = draws.one_of({0, 0, 3, 200});
  int longest = draws.one_of({1, 4, per_thousand == 1 ? 2'000 : per_thousand == 30 ? 40 : 2});
  vector<int> others;
  vector<sparse::Tie> ties;
  for (int row = 0; row < size; row++) {
    if (row > 0 && !is_fixed[row] && draws.below(1'000) < per_thousand) ties.push_back({row, draws.below(2) * 0.1, {}});
    else others.push_back(row);
  }

  leaders.reserve(ties.size() * longest);
  for (sparse::Tie &tie : ties) {
    tie.leaders = {leaders.data() + leaders.size(), size_t(draws.below(longest + 1))};
    int near = std::ranges::lower_bound(others, tie.follower) - others.begin(), count = others.size();
    for (size_t k = 0; k < tie.leaders.size; k++) {
      int choices[] = {near + draws.below(9), draws.below(count), count - 1 + draws.below(3)};
      double weight = spread ? std::ldexp(draws.fraction() - 0.5, draws.below(2 * spread) - spread) : 1.0 / tie.leaders.size;
      leaders.push_back({others[choices[shape] % count], weight});
    }
  }
  std::ranges::shuffle(ties, draws.engine);
  return ties;
}

// It may fail, but it has to keep the rules, and end alike on any threads, whatever `work` held.
static void solves_odd_network(Draws &draws, bool is_large, bool is_tied, bool has_unused = false) {
  int width = is_large ? 1 : draws.one_of({1, 1, 2, 3}), nodes = (is_large ? 100'000 : 1'000) + draws.below(4'000);
  int size = nodes * width, percent_fixed = draws.one_of({0, 1, 1, 50, 99});
  Entries entries = odd_network(draws, nodes, width);
  vector<bool> is_gone = has_unused ? leave_out(draws, entries, width) : vector<bool>(size);
  if (entries.rows.empty()) return;
  int spares = is_tied ? draws.below(3) : 0;  // These have no entries, and each leads a follower or is fixed.
  entries.row_starts.resize(size + spares + 1);
  sparse::Matrix matrix = entries.assemble();
  vector<double> rhs(size + spares), guess(size + spares);
  vector<sparse::Fixed> fixed;
  for (int row = 0; row < size; row++) {
    rhs[row] = matrix.values[0] * (draws.fraction() - 0.5), guess[row] = draws.fraction();
    if (is_gone[row]) rhs[row] = 0, guess[row] = row % 2 ? -0.0 : 1e308;
    if (draws.below(100) < percent_fixed) fixed.push_back({row, row % 2 ? -0.0 : 0.25});
  }

  vector<sparse::Leader> leaders;
  vector<sparse::Tie> ties = is_tied ? odd_ties(draws, size, fixed, leaders) : vector<sparse::Tie>();
  for (int k = 0; k < spares; k++) {
    if (size_t(k) < leaders.size()) leaders[k].unknown = size + k;
    else fixed.push_back({size + k, 1});
  }

  // Only the unused are left in `is_gone`. A leader that's gone might get no diagonal, so it's fixed.
  for (sparse::Fixed given : fixed) {
    if (given.unknown < size) is_gone[given.unknown] = false;
  }
  for (const sparse::Tie &tie : ties) is_gone[tie.follower] = false;
  for (sparse::Leader leader : leaders) {
    if (leader.unknown < size && is_gone[leader.unknown]) is_gone[leader.unknown] = false, fixed.push_back({leader.unknown, 0});
  }

  size_t least = sparse::least_tied_work_size(matrix, ties), best = sparse::best_tied_work_size(matrix, ties);
  size_t work_size = draws.below(3) ? least + draws.below(2 * (best - least)) : draws.one_of({1, 5}) * best;
  auto outcome = [&](int threads, double litter) {
    vector<double> x = guess, work(work_size, litter);
    sparse_limit_threads(threads);
    try {
      sparse::Report report = sparse::solve_tied(matrix, rhs, fixed, ties, x, work, {.max_iterations = 40, .skip_unused = has_unused});
      for (int row = 0; row < size; row++) EXPECT(!is_gone[row] || have_same_bits({x[row]}, {guess[row]}));
      EXPECT(report.error <= report.tolerance && report.scaled_error <= report.scaled_tolerance);
      for (sparse::Fixed given : fixed) EXPECT(have_same_bits({x[given.unknown]}, {given.value}));
      for (const sparse::Tie &tie : ties) {
        const sparse::Leader *only = tie.leaders.size == 1 ? tie.leaders.data : nullptr;
        EXPECT(!only || x[tie.follower] == std::fma(only->weight, x[only->unknown], tie.constant));
      }
      return std::pair(std::to_string(report.iterations), x);
    } catch (const sparse::Failure &failure) {
      EXPECT(have_same_bits(x, guess) && failure.problem.kind != sparse_Problem_not_symmetric);
      return std::pair(std::string(failure.what()), x);
    }
  };

  auto alone = outcome(1, NAN), shared = outcome(draws.one_of({2, 3, 4}), 5e-324);
  EXPECT(alone.first == shared.first && have_same_bits(alone.second, shared.second));
}

int main(int argc, char **argv) {
  uint64_t first = argc > 2 ? std::atoi(argv[1]) : 0, count = argc > 2 ? std::atoi(argv[2]) : 200;
  for (uint64_t seed = first; seed < first + count; seed++) {
    if (argc > 2) std::fprintf(stderr, "seed %d\n", static_cast<int>(seed));
    Draws draws{std::mt19937_64(seed)};
    assembles_lopsided_entries(draws);
    solves_odd_network(draws, seed % 16 == 0, false);
    solves_odd_network(draws, seed % 64 == 1, true);
    solves_odd_network(draws, seed % 64 == 2, seed % 2, true);
  }
  std::printf("%d odd inputs were assembled and solved\n", static_cast<int>(count));
}
