// Solves large models that aren't held, or have a part that isn't.
#include "system.hpp"

using std::vector;

// It has to be solved, or be singular with true evidence.
static Outcome solve_or_explain(const System &system, size_t work_size, sparse::Options options = {}) {
  Outcome outcome = system.try_solving(work_size, options);
  if (!outcome.is_solved()) expect_singular(system, outcome);
  return outcome;
}

// It has to be singular, and this returns the unknown that's named.
static int64_t peak_of(const System &system, const Outcome &outcome) {
  expect_singular(system, outcome);
  return outcome.failure->problem.singular.peak;
}

static void a_loose_grid_is_singular(int width, int height) {
  System system(linked_grid(width, height));
  system.model.loads.back() = 1;
  for (size_t work_size : system.more_work()) expect_singular(system, system.try_solving(work_size, {.max_iterations = 200}));
}

static void a_loose_half_is_named_if_it_has_a_load() {
  Model cut = linked_grid(20'000, 5, [](int x, int, int axis) { return x == 10'000 && axis == 0 ? 0.0 : 1.0; });
  System system(with_edge_fixed(cut, 20'000, 300));
  for (size_t work_size : system.more_work()) {
    system.model.loads.back() = 1;
    EXPECT(peak_of(system, system.try_solving(work_size, {.max_iterations = 200})) % 20'000 >= 10'000);
    system.model.loads.back() = 0;
    system.solve(work_size, {.max_iterations = 200});
  }
}

static void a_loose_panel_is_singular() {
  System system(model_of({.bricks = {50, 50, 4}, .sides = {0.025, 0.025, 0.005}}));
  system.model.fixed.clear();
  for (size_t work_size : system.more_work()) expect_singular(system, system.try_solving(work_size));
}

static System balanced_grid(int width, int height) {
  Model model = linked_grid(width, height);
  model.loads.front() = -1, model.loads.back() = 1;
  return System(model);
}

static void a_balanced_grid_is_solved_or_else_singular() {
  System wide = balanced_grid(1'000, 40), slender = balanced_grid(40'000, 5);
  for (size_t work_size : wide.more_work()) wide.solve(work_size, {.relative_tolerance = 1e-10});
  for (size_t work_size : slender.more_work()) {
    solve_or_explain(slender, work_size, {.relative_tolerance = 1e-10, .max_iterations = 1'000});
  }
}

// The rounding of so large a correction is over the tolerance, and mustn't pass for a push.
static void a_balanced_grid_is_solved_from_a_wild_guess() {
  System system = balanced_grid(100, 100);
  for (size_t at = 0; at < system.size(); at++) system.guess[at] = 1e12 * (at / (system.size() - 1.0) - 0.5);
  for (size_t work_size : system.more_work()) system.solve(work_size);
}

// The renumbered matrix meets this evidence in its own order, on the only iteration that's allowed.
static void evidence_from_a_renumbered_matrix_is_kept() {
  Model model = with_edge_fixed(linked_grid(330, 310), 330, 0);
  for (int node = 0; node < 330 * 310; node++) model.entries.add(node, node, -1e-3), model.loads[node] = 1;
  System system(scrambled(model));
  EXPECT(system.best_work() > system.recommended_work());

  vector<double> v = system.fail_as(sparse_Problem_indefinite, system.best_work(), {.max_iterations = 1}).in_work;
  vector<long double> forces = product(system.matrix, v);
  EXPECT(std::inner_product(forces.begin(), forces.end(), v.begin(), 0.0L) < 0);
}

// A sheet, a strip, or a block that's solid or conducts heat, which is held on one side and loaded on
// the other. It may be large and numbered at random.
static Model draw_held(int seed) {
  Random random(seed);
  if (seed % 2) {
    bool is_solid = seed % 4 == 1;
    return model_of({.bricks = {random.between(24, 40), random.between(12, 20), is_solid ? 3 * random.between(1, 2) : 4},
                     .is_solid = is_solid, .jitter = 0.1 * random.between(0, 2), .contrast = double(random.between(1, 10))});
  }

  bool is_large = seed % 10 == 0;
  int height = seed % 4 ? random.between(4, 9) : random.between(40, 90), width = (is_large ? 110'000 : 6'000) / height;
  double strength = 0.1 * random.between(5, 30), unevenness = random.between(0, 1);
  Model model = linked_grid(width, height, [&](int, int, int) { return strength + unevenness * random.between(0, 99) / 33; });
  model.loads.back() = 1;
  return is_large ? scrambled(with_edge_fixed(model, width, 0)) : with_edge_fixed(model, width, 0);
}

// Puts a copy of a model beside it, with no link between them and none of its supports.
static Model with_loose_copy(Model held, const Model &loose) {
  held.append(loose);
  return held;
}

// Whether it's alone, or beside a part that's fixed or held by penalties, a loaded loose part is named
// in about the iterations that it takes when it's held. A renumbered matrix can add two rounds.
static void a_pushed_part_is_singular_at_once(int seed) {
  Model loose = draw_held(seed), held = loose;
  System reference(held);
  loose.fixed.clear();
  double stiffness = std::ranges::max(reference.matrix.values);
  for (sparse::Fixed &given : held.fixed) given.value = 300 / stiffness;

  int company = seed % 3;
  System system(company == 0 ? loose : with_loose_copy(company == 1 ? held : with_penalties(held, 1e20 * stiffness), loose));
  for (size_t work_size : system.more_work()) {
    int64_t times = (company == 2 ? 4 : 2) + (work_size > system.recommended_work() ? 2 : 0);
    int64_t limit = times * reference.solve(reference.recommended_work()).report.iterations;
    Outcome limited = system.try_solving(work_size, {.max_iterations = limit});
    EXPECT(peak_of(system, limited) >= int64_t(system.size() - loose.loads.size()));

    // Had it gone on with the diagonal alone, that would have found other evidence.
    EXPECT(solve_or_explain(system, work_size).in_work == limited.in_work);
  }
}

// A loose model's loads balance, or miss by less than the tolerance, and there may be a guess. If
// the diagonal alone solves it, more work does too. With fewer iterations it may be singular instead.
static void balanced_loads_are_solved(int seed) {
  System system(draw_held(seed));
  sparse::Options options{.relative_tolerance = std::pow(10, -6 - seed / 2 % 6)};
  vector<double> answer(system.size());
  for (size_t at = 0; at < answer.size(); at++) answer[at] = std::sin(1e-3 * at);
  std::ranges::copy(product(system.matrix, answer), system.model.loads.begin());
  system.model.loads[0] += seed % 3 * options.relative_tolerance * std::ranges::max(system.model.loads);
  system.model.fixed.clear();
  for (size_t at = 0; at < answer.size(); at++) system.guess[at] = seed % 7 / 4 * std::cos(at);

  if (!system.try_solving(system.least_work(), options).is_solved()) return;
  for (size_t work_size : system.more_work()) {
    system.solve(work_size, options);
    solve_or_explain(system, work_size, {.relative_tolerance = options.relative_tolerance, .max_iterations = 1'000});
  }
}

// `sh test/loose.sh COUNT` draws that many models.
int main(int argc, char **argv) {
  for (int seed = 0; seed < (argc > 1 ? std::atoi(argv[1]) : 30); seed++) {
    if (argc > 1) std::fprintf(stderr, "seed %d\n", seed);
    a_pushed_part_is_singular_at_once(seed);
    if (seed % 10 != 0) balanced_loads_are_solved(seed);  // The diagonal alone is too slow on the largest.
  }

  a_loose_grid_is_singular(20'000, 5);
  a_loose_grid_is_singular(1'000, 1'000);
  a_loose_half_is_named_if_it_has_a_load();
  a_loose_panel_is_singular();
  a_balanced_grid_is_solved_or_else_singular();
  a_balanced_grid_is_solved_from_a_wild_guess();
  evidence_from_a_renumbered_matrix_is_kept();
  std::puts("The loose models were solved or explained.");
}
