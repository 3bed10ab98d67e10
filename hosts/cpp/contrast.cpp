// Solves large sheets of very unequal materials, numbered at random. With the best work those are
// renumbered, which rounds their coefficients, and a strong link's rounding can outweigh a weak link.
#include "system.hpp"

using std::vector;

// Node `x * width + y` is linked to the ones before it by `conductance(x, y)`. The first line of
// nodes is held at 0, and the last at 1.
template <class Conductance>
static Model sheet(int length, int width, Conductance conductance) {
  Model model("sheet", length * width, size_t{8} * length * width);
  for (int node = 0; node < length * width; node++) {
    int x = node / width, y = node % width;
    if (x > 0) model.link(node, node - width, conductance(x, y));
    if (y > 0) model.link(node, node - 1, conductance(x, y));
    if (x == 0 || x == length - 1) model.fixed.push_back({node, x == 0 ? 0.0 : 1.0});
  }
  return scrambled(model);
}

// Two bands of metal part three equal ones of insulator, each of which takes a third of the drop.
static void solves_bands_of_metal() {
  System system(sheet(15001, 8, [](int x, int) { return (x - 1) / 3000 % 2 ? 0.8e5 : 0.8; }));
  for (size_t work_size : system.more_work()) {
    Outcome outcome = system.solve(work_size, {.relative_tolerance = 1e-6});
    std::printf("bands of metal: %lld iterations\n", static_cast<long long>(outcome.report.iterations));

    vector<double> &x = outcome.x;
    std::ranges::sort(x);
    EXPECT(std::abs(x[8 * 4500] - 1.0 / 3) < 1e-3 && std::abs(x[8 * 10500] - 2.0 / 3) < 1e-3);
  }
}

// The stronger material is in bands across a strip, in islands, in one broad band, or in spots.
static Model draw_sheet(int seed, double contrast) {
  std::mt19937_64 random(seed);
  auto fraction = [&] { return random() % 1000 / 1000.0; };
  int shape = seed % 4, period = 30 + random() % 50, width = shape == 0 ? 4 + random() % 8 : 320;
  double base = 0.5 + fraction(), unevenness = random() % 3 == 0;
  return sheet(105'000 / width, width, [&](int x, int y) {
    bool is_strong[] = {x / (20 * period) % 2 && x * width < 100'000, x / period % 2 && y / period % 2,
                        x > period && x < 4 * period, x > 1 && x < 320 && random() % 1000 == 0};
    return (base + unevenness * fraction()) * (is_strong[shape] ? contrast : 1);
  });
}

// Whatever the recommended work solves, the best work does too, and nowhere near as slowly as the
// diagonal alone. The bound is wide since a renumbered matrix gets other levels, which on islands can
// take seven times the iterations, and its rounding can call for a second round.
static void best_work_keeps_up(int seed) {
  // With more contrast than these, a sheet could be singular to within rounding. A strip is sooner.
  double contrast = std::pow(10, (seed % 4 == 0 ? 6 : 9) - seed % 5);
  System system(draw_sheet(seed, contrast));
  EXPECT(system.best_work() > system.recommended_work());

  // Doubles can't hold the answer to much better than this tolerance.
  sparse::Options options{.relative_tolerance = std::max(1e-8, 1e-13 * contrast)};
  int64_t recommended = system.solve(system.recommended_work(), options).report.iterations;
  int64_t best = system.solve(system.best_work(), options).report.iterations;
  std::fprintf(stderr, "seed %d, contrast %g: %lld iterations, and %lld with the recommended work\n", seed, contrast,
               static_cast<long long>(best), static_cast<long long>(recommended));
  EXPECT(best <= 20 * recommended);
}

// `sh test/contrast.sh COUNT` draws that many sheets. Each 20 have every shape at every contrast.
int main(int argc, char **argv) {
  for (int seed = 0; seed < (argc > 1 ? std::atoi(argv[1]) : 20); seed++) best_work_keeps_up(seed);
  solves_bands_of_metal();
}
