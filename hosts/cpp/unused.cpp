// Solves large models from which elements were left out, with the whole mesh's numbering.
#include <functional>

#include "system.hpp"

using std::vector;

// What's stored for an element that's gone.
enum class Remains { nothing, zeros, diagonal_zeros };
constexpr Remains all_remains[] = {Remains::nothing, Remains::zeros, Remains::diagonal_zeros};

const sparse::Options skipping{.skip_unused = true};

using IsGone = std::function<bool(int)>;

// Leaves out each element that has an unknown that's gone, and those unknowns' loads and supports.
// The model has to have its entries element by element.
static TiedModel without_elements(TiedModel model, int element_size, Remains remains, IsGone is_gone) {
  Entries all = std::exchange(model.entries, Entries(model.loads.size()));
  size_t count = element_size * element_size;
  for (size_t first = 0; first < all.rows.size(); first += count) {
    bool is_kept = std::ranges::none_of(std::span(all.rows).subspan(first, count), is_gone);
    for (size_t k = first; k < first + count; k++) {
      bool has_zero = remains == Remains::zeros || (remains == Remains::diagonal_zeros && all.rows[k] == all.columns[k]);
      if (is_kept || has_zero) model.entries.add(all.rows[k], all.columns[k], is_kept * all.values[k]);
    }
  }

  std::erase_if(model.fixed, [&](sparse::Fixed given) { return is_gone(given.unknown); });
  for (size_t at = 0; at < model.loads.size(); at++) {
    if (is_gone(at)) model.loads[at] = 0;
  }
  return model;
}

// What's left of a model, with a guess of its own for the unknowns that are gone.
struct Remnant : System {
  IsGone is_gone;

  Remnant(TiedModel whole, int element_size, Remains remains, double unused_guess, IsGone is_gone)
      : System(without_elements(std::move(whole), element_size, remains, is_gone)), is_gone(is_gone) {
    for (size_t at = 0; at < size(); at++) {
      if (is_gone(at)) guess[at] = unused_guess;
    }
  }

  bool has_guesses(const vector<double> &x) const {
    for (size_t at = 0; at < size(); at++) {
      if (is_gone(at) && std::memcmp(&x[at], &guess[at], 8) != 0) return false;
    }
    return true;
  }
};

static void a_grid_has_a_trench(Remains remains) {
  Model model = with_edge_fixed(linked_grid(601, 400), 601, 300);
  for (int y = 0; y < 400; y++) model.loads[601 * y + 600] = 0.1;
  Remnant system(model, 2, remains, 20, [](int node) { return node / 601 < 100; });
  auto outcomes = solve_both("trench", system, skipping);
  EXPECT(outcomes[1].report.iterations <= 60);
  for (const Outcome &outcome : outcomes) {
    EXPECT(system.has_guesses(outcome.x) && std::ranges::count(outcome.x, 20) == 60'100);
    for (int node = 60'100; node < 601 * 400; node++) EXPECT(std::abs(outcome.x[node] - (300 + 0.1 * (node % 601))) <= 0.01);
  }
}

constexpr Mesh block{.bricks = {120, 24, 20}};

static Remnant milled_block(Remains remains) {
  Model model = model_of(block);
  for (double &load : model.loads) load = load != 0 ? 1000.0 / 441 : 0;
  return Remnant(model, 24, remains, 0, [](int unknown) { return unknown / 3 / 21 % 25 < 4; });
}

static bool bends_rightly(const Outcome &outcome) {
  return std::abs(outcome.x[far_unknown(block, 14, 10) + 2] / 2.07359e-5 - 1) <= 1e-5;
}

static void a_block_is_milled(Remains remains) {
  Remnant system = milled_block(remains);
  auto outcomes = solve_both("milled block", system, skipping);
  EXPECT(outcomes[1].report.iterations <= 280);
  for (const Outcome &outcome : outcomes) {
    EXPECT(system.has_guesses(outcome.x) && bends_rightly(outcome));
    EXPECT(std::ranges::count(outcome.x, 0) == 30'492 + 3 * 441);
  }
}

// The removed nodes at x = 0 have the first 252 unknowns.
static void a_milled_block_keeps_its_old_supports() {
  Remnant system = milled_block(Remains::diagonal_zeros);
  const vector<sparse::Fixed> remaining = system.model.fixed;
  for (int count : {252, 1, 0}) {
    system.model.fixed = remaining;
    for (int unknown = 0; unknown < count; unknown++) system.model.fixed.push_back({unknown, 0});
    if (count == 0) system.model.tie(0, {{252, 1}});

    Outcome outcome = system.solve(system.best_work(), skipping);
    EXPECT(system.has_guesses(outcome.x) && bends_rightly(outcome) && outcome.report.iterations <= 150);
  }
}

// It has to gain, with the same bits on one thread, and with the option off and the unused unknowns fixed.
static void gains_as_if_fixed(const char *name, int times, Remnant system) {
  auto [least, best] = gains_from_levels(name, times, system, skipping);
  EXPECT(system.has_guesses(least.x) && system.has_guesses(best.x));

  sparse_limit_threads(1);
  EXPECT(system.solve(system.best_work(), skipping).has_same_bits(best));
  sparse_limit_threads(0);

  for (size_t at = 0; at < system.size(); at++) {
    if (system.is_gone(at)) system.model.fixed.push_back({int64_t(at), system.guess[at]});
  }
  EXPECT(system.solve(system.best_work()).has_same_bits(best));
}

static void other_models_gain_too(Remains remains) {
  gains_as_if_fixed("holes", 8, Remnant(heated_sheet(200), 2, remains, -0.0, [](int node) { return node % 5 == 2 && node / 200 % 5 == 2; }));
  gains_as_if_fixed("mostly gone", 8, Remnant(heated_sheet(400), 2, remains, -0.0, [](int node) { return node / 400 < 380; }));
  gains_as_if_fixed("glued grids", 8, Remnant(glued_grids(151, 150), 2, remains, 7, [](int node) { return node % 151 / 50 == 1 && node / 151 % 150 < 60; }));

  // Its numbers are so scattered that it's renumbered.
  Remnant porous(scrambled(heated_sheet(340)), 2, remains, -0.0, [](int node) { return node % 97 == 0; });
  EXPECT(porous.best_work() > porous.recommended_work());
  gains_as_if_fixed("porous sheet", 8, std::move(porous));

  auto is_in_notch = [](int unknown) { return unknown / 2 / 41 / 20 == 2 && unknown / 2 % 41 < 15; };
  gains_as_if_fixed("notched plane", 4, Remnant(model_of({.bricks = {120, 40, 0}}), 8, remains, -0.0, is_in_notch));

  auto is_in_slot = [](int unknown) { return unknown / 3 / 169 == 30 && unknown / 3 % 169 < 52; };
  gains_as_if_fixed("slotted bar with a plate", 2, Remnant(bar_with_a_plate({.bricks = {60, 12, 12}}), 24, remains, -0.0, is_in_slot));
}

// Some of a solid's removed unknowns are fixed, or follow others, or take a follower's place. It may
// end in one more that's only a stored zero. None of that changes the answer or costs the levels.
static void removed_nodes_may_be_put_to_any_use(int seed) {
  std::mt19937_64 random(seed);
  const Mesh mesh{.bricks = seed % 2 ? std::array{30, 9, 8} : std::array{70, 30, 0}};
  const int parts = mesh.parts(), layer = parts * mesh.nodes_along(2), count = parts * mesh.node_count();
  TiedModel whole(model_of(mesh));
  bool is_tied = seed / 2 % 3 > 0, has_one_more = is_tied && random() % 2;
  if (has_one_more) whole.add_unknowns(1);
  auto is_gone = [=](int unknown) { return unknown >= count || unknown / layer % mesh.nodes_along(1) < 2; };
  Remnant system(std::move(whole), parts << parts, Remains::nothing, 0, is_gone);

  // Each removed row stores zeros of its own choosing.
  Entries stored(system.size());
  for (size_t row = 0; row < system.size(); row++) {
    const sparse::Matrix &matrix = system.matrix;
    for (int64_t k = matrix.row_starts[row]; k < matrix.row_starts[row + 1]; k++) stored.add(row, matrix.columns[k], matrix.values[k]);
    for (int k = 0; is_gone(row) && k < 1 + int(random() % 4); k++) stored.add(row, k ? random() % system.size() : row, 0);
  }
  system.matrix = stored.assemble();
  Remnant reference(TiedModel(model_of(mesh)), parts << parts, Remains::nothing, 0, is_gone);
  Outcome expected = reference.solve(reference.best_work(), skipping);
  EXPECT(reference.has_guesses(expected.x));

  for (int unknown = system.size() - 1; unknown >= 0; unknown -= 1 + random() % 9) {
    if (!is_gone(unknown)) continue;
    int kept = std::min(unknown, count - 1) / (layer * mesh.nodes_along(1)) * layer * mesh.nodes_along(1) + 2 * layer + unknown % layer;
    auto names_it = [&](const sparse::Tie &tie) { return tie.follower == kept || tie.leaders.data->unknown == kept; };
    bool is_free = kept >= layer * mesh.nodes_along(1) && std::ranges::none_of(system.model.ties, names_it);
    int use = is_tied && is_free ? random() % 3 : 0;
    if (use == 0) system.model.fixed.push_back({unknown, 1});
    else if (use == 1) system.model.tie(unknown, {{kept, 1}});
    else if (seed / 2 % 3 == 2 && system.model.ties.size() < 6) system.model.tie(kept, {{unknown, 1}});
  }

  Outcome found = system.solve(system.best_work(), skipping);
  EXPECT(found.report.iterations <= 1.5 * expected.report.iterations);
  double largest = std::ranges::max(expected.x);
  for (int at = 0; at < count; at++) EXPECT(is_gone(at) || std::abs(found.x[at] - expected.x[at]) <= 1e-5 * largest);
}

// With none gone, the option has to change nothing.
static void whole_models_are_as_they_were() {
  auto is_gone = [](int) { return false; };
  gains_as_if_fixed("whole sheet", 8, Remnant(scrambled(heated_sheet(320)), 2, Remains::nothing, 0, is_gone));
  gains_as_if_fixed("whole bar", 2, Remnant(glued_meshes({.bricks = {30, 10, 10}}), 24, Remains::nothing, 0, is_gone));
}

static void failures_leave_them_alone(Remnant system) {
  const size_t work_size = system.best_work();
  system.fail_as(sparse_Problem_diagonal_not_positive, work_size);
  Outcome limited = system.fail_as(sparse_Problem_out_of_iterations, work_size, {.max_iterations = 5, .skip_unused = true});
  EXPECT(system.has_guesses(limited.in_work));

  system.model.fixed.clear();
  vector<double> v = system.fail_as(sparse_Problem_singular, work_size, skipping).in_work;
  for (size_t at = 0; at < system.size(); at++) EXPECT(system.is_gone(at) ? v[at] == 0 : std::abs(v[at] - 1) < 1e-4);
}

int main() {
  for (Remains remains : all_remains) {
    a_grid_has_a_trench(remains);
    a_block_is_milled(remains);
    other_models_gain_too(remains);
    failures_leave_them_alone(Remnant(heated_sheet(200), 2, remains, -0.0, [](int node) { return node < 5'000; }));
    failures_leave_them_alone(Remnant(glued_grids(151, 150), 2, remains, 7, [](int node) { return node > 5 && node < 100; }));
  }
  for (int seed = 0; seed < 24; seed++) removed_nodes_may_be_put_to_any_use(seed);
  a_milled_block_keeps_its_old_supports();
  whole_models_are_as_they_were();
  std::puts("The unused unknowns were passed over.");
}
