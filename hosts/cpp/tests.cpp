// Tests the built library as a C++ program sees it.
#include <algorithm>
#include <cfenv>
#include <cmath>
#include <latch>
#include <thread>

#include "models.hpp"

using std::vector;
using std::ranges::equal;

static void assembles_in_the_callers_arrays() {
  Entries entries(3);
  entries.add(2, 1, 5);
  entries.add(0, 2, 1);
  entries.add(0, 0, 2);
  entries.add(2, 1, 0.5);

  sparse::Matrix matrix = entries.assemble();
  EXPECT(equal(matrix.row_starts, vector{0, 2, 2, 3}));
  EXPECT(equal(matrix.columns, vector{0, 2, 1}));
  EXPECT(equal(matrix.values, vector{2.0, 1.0, 5.5}));
  EXPECT(matrix.columns.data() == entries.columns.data() && matrix.values.data() == entries.values.data());
}

// The row is too long to merge, and its columns are spread over 25 bits.
static void assembles_one_long_row_among_many_empty_ones() {
  Entries entries(20'000'000);
  for (int k = 999; k >= 0; k--) entries.add(7, 20'000 * k, 1), entries.add(7, 20'000 * k, k);

  sparse::Matrix matrix = entries.assemble();
  EXPECT(matrix.values.size() == 1'000);
  for (int k = 0; k < 1'000; k++) EXPECT(matrix.columns[k] == 20'000 * k && matrix.values[k] == k + 1);
  for (int row = 0; row <= 20'000'000; row++) EXPECT(matrix.row_starts[row] == (row <= 7 ? 0 : 1'000));
}

static void names_a_sum_that_overflows() {
  Entries entries(2);
  entries.add(1, 1, 1e308);
  entries.add(0, 0, 1);
  entries.add(1, 1, 1e308);
  sparse::Matrix matrix = entries.assemble();
  EXPECT(equal(matrix.values, vector<double>{1, INFINITY}));

  auto is_named_in = [](const sparse::Failure &failure) {
    const sparse::Problem &problem = failure.problem;
    return problem.kind == sparse_Problem_entry_not_finite && problem.entry_not_finite.row == 1 &&
           problem.entry_not_finite.column == 1;
  };
  EXPECT(is_named_in(thrown_by([&] { sparse::best_work_size(matrix); })));

  vector<double> loads(2), x = {3, 4}, work(sparse::work_size(2));
  EXPECT(is_named_in(thrown_by([&] { sparse::solve(matrix, loads, {}, x, work); })));
  EXPECT(equal(x, vector{3, 4}));
}

static void names_a_bad_entry() {
  Entries entries(2);
  entries.add(1, 1, 1);
  entries.add(0, 2, 4);
  Entries before = entries;

  sparse::Failure failure = thrown_by([&] { entries.assemble(); });
  EXPECT(failure.problem.kind == sparse_Problem_entry_outside && failure.problem.entry_outside.position == 1);
  EXPECT(failure.what() == std::string("entry 1 is 4 at row 0, column 2, which is outside the matrix"));
  EXPECT(entries == before);
}

static void refuses_overlapping_entries() {
  Entries entries(2);
  entries.add(1, 1, 1);
  thrown_by<std::logic_error>([&] { sparse::assemble(entries.rows, entries.rows, entries.values, entries.row_starts); });
}

// A square net of unit springs, held at two corners and loaded unevenly.
struct Net : Model {
  sparse::Matrix matrix;

  explicit Net(int side) : Model(linked_grid(side, side)), matrix(entries.assemble()) {
    fixed = {{0, 0.1}, {side * side - 1, -0.0}};
    for (int node = 0; node < side * side; node++) loads[node] = 0.001 * (node % 7);
  }

  vector<double> solution() const {
    vector<double> x(loads.size()), work(sparse::work_size(x.size()));
    sparse::solve(matrix, loads, fixed, x, work);
    return x;
  }
};

static void reports_the_error_that_the_caller_finds() {
  Net net(30);
  Entries before = net.entries;
  vector<double> x(900), work(sparse::work_size(900));
  sparse::Report report = sparse::solve(net.matrix, net.loads, net.fixed, x, work, {.relative_tolerance = 1e-6});

  vector<long double> forces = product(net.matrix, x);
  long double squares = 0;
  for (int row = 1; row < 899; row++) squares += std::pow(net.loads[row] - forces[row], 2);
  EXPECT(std::abs(std::sqrt(squares) / report.error - 1) < 1e-5 && report.error <= report.tolerance);
  EXPECT(x.front() == 0.1 && x.back() == 0 && std::signbit(x.back()));
  EXPECT(net.entries == before);
}

static void gives_evidence_and_keeps_the_guess() {
  Net net(30);
  vector<double> x(900, 0.25), work(sparse::work_size(900));
  sparse::Failure failure = thrown_by([&] { sparse::solve(net.matrix, net.loads, {}, x, work); });
  EXPECT(failure.problem.kind == sparse_Problem_singular);
  for (long double force : product(net.matrix, work)) EXPECT(std::abs(force) < 1e-5);
  EXPECT(work[failure.problem.singular.peak] == 1 && x == vector(900, 0.25));

  failure = thrown_by([&] { sparse::solve(net.matrix, net.loads, net.fixed, x, work, {.max_iterations = 5}); });
  EXPECT(failure.problem.kind == sparse_Problem_out_of_iterations && failure.problem.out_of_iterations.iterations == 5);
  EXPECT(x == vector(900, 0.25));
}

static void stalls_promptly_if_the_answer_is_too_small() {
  Net net(60);
  for (double &value : net.entries.values) value *= 1e300;
  net.fixed[0].value = 0;
  net.unload();
  for (double load : {1e-21, 1e-22, 1e-23, 1e-300}) {
    net.loads[30] = load;
    for (bool is_least : {true, false}) {
      vector<double> x(3'600), work(is_least ? sparse_min_work_per_unknown * x.size() : sparse::work_size(x.size()));
      sparse::Options options{.max_iterations = is_least ? 1'000 : 100};
      EXPECT(thrown_by([&] { sparse::solve(net.matrix, net.loads, net.fixed, x, work, options); }).problem.kind == sparse_Problem_stalled);
    }
  }
}

static void refuses_to_solve_over_its_own_input() {
  Net net(3);
  vector<double> before = net.loads, work(sparse::work_size(9));
  thrown_by<std::logic_error>([&] { sparse::solve(net.matrix, net.loads, net.fixed, net.loads, work); });
  thrown_by<std::logic_error>([&] { sparse::solve(net.matrix, net.loads, net.fixed, std::span(work).first(9), work); });
  EXPECT(net.loads == before);
}

static void solves_with_ties_in_the_callers_arrays() {
  Net net(3);
  const sparse::Leader leaders[] = {{.unknown = 1, .weight = 2}, {.unknown = 0, .weight = -1}};
  vector<sparse::Tie> ties = {{.follower = 5, .constant = 0.5, .leaders = {leaders, 1}}, {4, 0, {leaders + 1, 1}}};
  vector<double> x(9, 0.25), work(sparse::least_tied_work_size(net.matrix, ties));
  sparse::solve_tied(net.matrix, net.loads, net.fixed, ties, x, work);
  EXPECT(work.size() == 8 * 9 + 3 * 2 && x[5] == 0.5 + 2 * x[1] && x[4] == -0.1);

  ties[1].follower = 8;
  sparse::Failure failure = thrown_by([&] { sparse::solve_tied(net.matrix, net.loads, net.fixed, ties, x, work); });
  EXPECT(failure.problem.kind == sparse_Problem_follower_fixed && failure.problem.follower_fixed == 1);

  // Leaders that are kept in `work` would be overwritten.
  ties[1] = {4, 0, {new (work.data()) sparse::Leader{0, 1}, 1}};
  thrown_by<std::logic_error>([&] { sparse::solve_tied(net.matrix, net.loads, net.fixed, ties, x, work); });
}

static void gives_the_same_bits_however_it_is_called() {
  const Net net(120);
  sparse_limit_threads(1);
  vector<double> expected = net.solution();
  sparse_limit_threads(0);
  EXPECT(net.solution() == expected);

  // The exact sums depend on rounding to nearest.
  std::fesetround(FE_UPWARD);
  EXPECT(net.solution() == expected && std::fegetround() == FE_UPWARD);
  std::fesetround(FE_TONEAREST);

  vector<std::jthread> callers;
  for (int i = 0; i < 3; i++) callers.emplace_back([&] { EXPECT(net.solution() == expected); });
}

static void solves_two_cases_with_one_matrix_at_once() {
  Model loaded = loaded_sheet(200, 200), held = loaded;
  held.unload();
  for (int y = 0; y < 200; y++) held.fixed.push_back({200 * y + 199, 499});
  const sparse::Matrix matrix = loaded.entries.assemble();
  auto solution = [&](const Model &model) {
    vector<double> x(200 * 200), work(sparse::best_work_size(matrix));
    sparse::solve(matrix, model.loads, model.fixed, x, work);
    return x;
  };

  vector<double> by_load, by_support;
  {
    std::latch start(2);
    std::jthread first([&] { start.arrive_and_wait(), by_load = solution(loaded); });
    std::jthread second([&] { start.arrive_and_wait(), by_support = solution(held); });
  }
  EXPECT(have_same_bits(by_load, solution(loaded)) && have_same_bits(by_support, solution(held)));
  for (int node = 0; node < 200 * 200; node++) {
    EXPECT(std::abs(by_load[node] - (300 + 0.1 * (node % 200))) <= 0.001);
    EXPECT(std::abs(by_support[node] - (300 + node % 200)) <= 0.001);
  }
}

int main() {
  assembles_in_the_callers_arrays();
  assembles_one_long_row_among_many_empty_ones();
  names_a_sum_that_overflows();
  names_a_bad_entry();
  refuses_overlapping_entries();
  reports_the_error_that_the_caller_finds();
  gives_evidence_and_keeps_the_guess();
  stalls_promptly_if_the_answer_is_too_small();
  refuses_to_solve_over_its_own_input();
  solves_with_ties_in_the_callers_arrays();
  gives_the_same_bits_however_it_is_called();
  solves_two_cases_with_one_matrix_at_once();
  std::puts("The C++ tests passed.");
}
