// Solves models in which a penalty or one stiff part has far larger forces than the rest.
#include "system.hpp"

using std::vector;

// Its edge x = 0 is at 300, and the heat that enters opposite brings that edge to 350.
static Model warm_sheet() {
  Model model = with_edge_fixed(linked_grid(300, 300), 300, 300);
  for (int y = 0; y < 300; y++) model.loads[300 * y + 299] = 50.0 / 299;
  return model;
}

static void solves_a_sheet_held_by(double penalty) {
  System system(with_penalties(warm_sheet(), penalty));
  for (size_t work_size : system.work_sizes()) {
    Outcome outcome = system.solve(work_size);
    const vector<double> &x = outcome.x;
    for (size_t node = 0; node < x.size(); node++) EXPECT(std::abs(x[node] - (300 + 50.0 * (node % 300) / 299)) < 0.05);
    EXPECT(work_size == system.least_work() || outcome.report.iterations < 250);
  }
}

static void says_which_test_is_unmet() {
  System system(with_penalties(warm_sheet(), 1e20));
  for (size_t work_size : system.work_sizes()) {
    sparse::Failure failure = *system.fail_as(sparse_Problem_out_of_iterations, work_size, {.max_iterations = 3}).failure;
    double figure = 0, limit = 0;
    std::sscanf(failure.what(), "max_iterations was reached: after 3 iterations the scaled error is %lf, and the "
                                "scaled tolerance is %lf", &figure, &limit);
    EXPECT(figure == failure.problem.out_of_iterations.scaled_error && figure > limit && limit > 0);
  }
}

static void moves_a_bar_held_by_penalties() {
  Model model = steel_bar(60, 10);
  model.unload();
  auto motion = [](size_t unknown) { return unknown % 3 == 2 ? 1e-3 : 0; };
  for (sparse::Fixed &given : model.fixed) given.value = motion(given.unknown);

  System system(with_penalties(model, 1e20));
  for (size_t work_size : system.work_sizes()) {
    vector<double> x = system.solve(work_size).x;
    for (size_t unknown = 0; unknown < x.size(); unknown++) EXPECT(std::abs(x[unknown] - motion(unknown)) < 1e-6);
  }
}

static void takes_no_longer_on_an_ordinary_sheet() {
  System system(warm_sheet());
  EXPECT(system.solve(system.recommended_work()).report.iterations <= 24);
}

static void takes_no_longer_with_a_light_load() {
  for (bool has_penalties : {false, true}) {
    System system(has_penalties ? with_penalties(loaded_sheet(300, 300), 1e20) : loaded_sheet(300, 300));
    for (size_t work_size : system.work_sizes()) {
      Outcome outcome = system.solve(work_size);
      const vector<double> &x = outcome.x;
      for (size_t node = 0; node < x.size(); node++) EXPECT(std::abs(x[node] - (300 + 0.1 * (node % 300))) <= 0.01);
      EXPECT(work_size == system.least_work() || outcome.report.iterations <= (has_penalties ? 249 : 24));
    }
  }
}

// Two good conductors with an insulator between them. The first has its edge fixed at 300.
static Model insulated_plates(double strength) {
  Model model = linked_grid(300, 300, [&](int x, int, int) { return x < 100 || x > 200 ? strength : 1; });
  return with_edge_fixed(model, 300, 300);
}

static void a_plate_is_not_left_cold_beyond_an_insulator(double strength) {
  System system(insulated_plates(strength));
  for (size_t work_size : system.work_sizes()) {
    Outcome outcome = system.try_solving(work_size);
    if (!outcome.is_solved()) EXPECT(strength > 1e8);
    else for (double found : outcome.x) EXPECT(std::abs(found - 300) <= (strength > 1e8 ? 1 : 0.01));
  }
}

static void the_third_test_gives_the_same_bits_on_any_threads() {
  System system(insulated_plates(1e8));
  sparse_limit_threads(1);
  Outcome alone = system.solve(system.best_work());
  sparse_limit_threads(4);
  EXPECT(system.solve(system.best_work()).has_same_bits(alone));
  sparse_limit_threads(0);
  for (double found : alone.x) EXPECT(std::abs(found - 300) <= 0.01);
}

static void a_loose_part_is_not_solved_from_a_last_attempt(double penalty) {
  Model model = with_penalties(loaded_sheet(17, 18), penalty);
  model.append(loaded_sheet(17, 18));
  System system(model);
  for (size_t work_size : system.work_sizes()) {
    system.guess.assign(system.size(), 0);
    system.fail_as(sparse_Problem_singular, work_size);
    Outcome limited = system.try_solving(work_size, {.max_iterations = 100});
    EXPECT(limited.failure);
    if (limited.failure->problem.kind != sparse_Problem_out_of_iterations) continue;

    system.guess = limited.in_work;
    EXPECT(!system.try_solving(work_size).is_solved());
  }
}

// A penalty's own row takes far longer to balance than to come to its value.
static void a_penalty_for_zero_costs_no_more(double penalty) {
  auto iterations_for = [&](double far_value) {
    Model model = with_edge_fixed(linked_grid(100, 100), 100, 300);
    for (int y = 0; y < 100; y++) model.fixed.push_back({100 * y + 99, far_value});
    System system(with_penalties(model, penalty));
    return system.solve(system.least_work()).report.iterations;
  };
  EXPECT(iterations_for(0) <= 1.1 * iterations_for(100));
}

// A sheet or a solid with known values on one side. It may be large and numbered at random.
static Model draw_model(int seed) {
  Random random(seed);
  bool is_large = seed % 8 == 0;
  int width = is_large ? 330 : random.between(20, 90), height = is_large ? 310 : random.between(20, 90);
  Model model = seed % 2 ? model_of({.bricks = {random.between(8, 30), random.between(6, 20), 3 * random.between(0, 1)}})
                         : with_edge_fixed(linked_grid(width, height), width, 0);
  double size = seed % 2 ? 1e-6 : 100;
  for (sparse::Fixed &given : model.fixed) given.value = size * random.between(900, 1100) / 999;
  model.loads.back() += 1;
  return is_large ? scrambled(model) : model;
}

// However large the penalty, it gives the answer that fixing those unknowns does.
static void penalties_act_as_fixed_values(int seed) {
  Model model = draw_model(seed);
  System fixed(model);
  vector<double> expected = fixed.solve(fixed.recommended_work()).x;

  double penalty = std::ranges::max(fixed.matrix.values) * std::pow(10, 8 + seed * 7 % 90);
  double largest = std::ranges::max(expected);
  System system(with_penalties(model, penalty));
  for (size_t work_size : system.work_sizes()) {
    vector<double> x = system.solve(work_size).x;
    for (size_t at = 0; at < x.size(); at++) EXPECT(std::abs(x[at] - expected[at]) < 1e-4 * largest);
  }
}

// A bar's middle third is far softer than its ends, and it has no load. Its support is moved, and all
// of it has to follow. It may conduct heat instead, or be held by penalties, or be glued by ties.
static void a_bar_follows_its_support(int seed) {
  std::mt19937_64 random(seed);
  const Mesh mesh{.bricks = {12, 9, 3 * int(random() % 3)}, .is_solid = seed % 2 == 0, .jitter = random() % 2 * 0.2};
  Model part = model_of(mesh);
  double softness = std::pow(10, -3 - int(random() % 7)), stiffness = std::ranges::max(part.entries.values);
  for (size_t k = part.entries.values.size() / 3; k < 2 * part.entries.values.size() / 3; k++) part.entries.values[k] *= softness;
  part.unload();
  auto motion = [&](size_t unknown) { return unknown % mesh.parts() == 0 ? 1e-3 : 0; };
  for (sparse::Fixed &given : part.fixed) given.value = motion(given.unknown);

  TiedModel model(seed % 3 == 1 ? with_penalties(part, 1e20 * stiffness) : part);
  if (seed % 3 == 2) {
    int second = model.append(part), far = far_unknown(mesh, 0, 0);
    for (int k = 0; k < second - far; k++) model.tie(second + k, {{far + k, 1}});
  }

  System system(std::move(model));
  for (size_t work_size : {system.least_work(), system.best_work()}) {
    system.guess.assign(system.size(), 0);
    vector<double> x = system.solve(work_size).x;
    for (size_t unknown = 0; unknown < x.size(); unknown++) EXPECT(std::abs(x[unknown] - motion(unknown)) < 1e-6);

    // Whatever decides on an answer decides on a guess.
    system.guess = x;
    EXPECT(system.solve(work_size).report.iterations == 0);
  }
}

// `sh test/stiff.sh COUNT` draws that many models.
int main(int argc, char **argv) {
  for (int seed = 0; seed < (argc > 1 ? std::atoi(argv[1]) : 40); seed++) {
    if (argc > 1) std::fprintf(stderr, "seed %d\n", seed);
    penalties_act_as_fixed_values(seed);
    a_bar_follows_its_support(seed);
  }

  for (double penalty : {1e8, 1e12, 1e20, 1e30}) solves_a_sheet_held_by(penalty);
  says_which_test_is_unmet();
  moves_a_bar_held_by_penalties();
  takes_no_longer_on_an_ordinary_sheet();
  takes_no_longer_with_a_light_load();
  for (double penalty : {1e12, 1e16, 1e20, 1e30}) a_penalty_for_zero_costs_no_more(penalty);
  for (double penalty : {1e12, 1e20, 1e30}) a_loose_part_is_not_solved_from_a_last_attempt(penalty);
  for (double strength : {1e4, 1e8, 1e10, 1e11}) a_plate_is_not_left_cold_beyond_an_insulator(strength);
  the_third_test_gives_the_same_bits_on_any_threads();
  std::puts("The stiff models were solved.");
}
