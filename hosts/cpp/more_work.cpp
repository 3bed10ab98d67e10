// Checks that more work does a solid no harm, however its unknowns are numbered, and that it helps
// the models that it should. slow/more_work.sh runs the largest ones.
#include <chrono>
#include <set>

#include "meshes.hpp"

using enum Numbering;
using std::vector;

struct Outcome {
  vector<double> x;
  int64_t iterations;
  double seconds;
};

struct System {
  MeshModel model;
  sparse::Matrix matrix;

  explicit System(const Mesh &mesh) : model(model_of(mesh)), matrix(model.entries.assemble()) {}

  size_t size() const { return model.loads.size(); }
  size_t least_work() const { return sparse_min_work_per_unknown * size(); }
  std::set<size_t> more_work() const { return {sparse::work_size(size()), sparse::best_work_size(matrix)}; }

  Outcome solve(size_t work_size, sparse::Options options = {}) const {
    vector<double> x(size()), work(work_size, NAN);
    auto start = std::chrono::steady_clock::now();
    int64_t iterations = sparse::solve(matrix, model.loads, model.fixed, x, work, options).iterations;
    return {x, iterations, std::chrono::duration<double>(std::chrono::steady_clock::now() - start).count()};
  }
};

static Mesh panel() { return {.bricks = {50, 50, 4}, .sides = {0.025, 0.025, 0.005}, .numbering = by_component}; }
static Mesh rubber(Numbering numbering) { return {.bricks = {100, 16, 16}, .poisson = 0.499, .numbering = numbering}; }
static Mesh bar(Numbering numbering) { return {.bricks = {160, 24, 24}, .numbering = numbering}; }
static Mesh block(double length) { return {.bricks = {60, 60, 60}, .sides = {length, 1, 1}, .is_solid = false}; }

// One unit of a number's sixth digit.
static double sixth_digit(double number) { return std::pow(10, std::floor(std::log10(number)) - 5); }

static void is_solved(const char *name, const Mesh &mesh, double tip, int64_t iterations_under = INT64_MAX) {
  System system(mesh);
  for (size_t work_size : system.more_work()) {
    Outcome outcome = system.solve(work_size);
    std::printf("%s: %lld iterations, %.2f s\n", name, static_cast<long long>(outcome.iterations), outcome.seconds);
    EXPECT(std::abs(outcome.x[system.model.tip] - tip) <= sixth_digit(tip) && outcome.iterations < iterations_under);
  }
}

// The machine's speed drifts, so this compares the best times of three, which are taken in turn.
static void takes_at_most_a_quarter_longer(const char *name, const Mesh &mesh, double tip) {
  System system(mesh);
  for (size_t work_size : system.more_work()) {
    double least = INFINITY, more = INFINITY;
    for (int turn = 0; turn < 3; turn++) {
      least = std::min(least, system.solve(system.least_work()).seconds);
      Outcome outcome = system.solve(work_size);
      more = std::min(more, outcome.seconds);
      EXPECT(std::abs(outcome.x[system.model.tip] - tip) <= sixth_digit(tip));
    }
    std::printf("%s: %.2f s with %zu doubles for each unknown, and %.2f s with the least\n", name, more,
                work_size / system.size(), least);
    EXPECT(more <= 1.25 * least);
  }
}

static void the_limit_counts_every_iteration() {
  System system(panel());
  for (size_t work_size : system.more_work()) {
    vector<double> x(system.size()), work(work_size);
    sparse::Failure failure = thrown_by(
        [&] { sparse::solve(system.matrix, system.model.loads, system.model.fixed, x, work, {.max_iterations = 500}); });
    EXPECT(failure.problem.kind == sparse_Problem_out_of_iterations);
    EXPECT(failure.problem.out_of_iterations.iterations == 500 && x == vector<double>(system.size()));
  }
}

int main(int argc, char **argv) {
  if (argc > 1 && argv[1] == std::string("slow")) {
    is_solved("rubber by component", rubber(by_component), 2.40338e-5);
    is_solved("rubber with one more", rubber(one_more), 2.40338e-5);
    is_solved("rubber by node", rubber(by_node), 2.40338e-5, 1'600);
    takes_at_most_a_quarter_longer("bar by component", bar(by_component), 2.36505e-5);
    takes_at_most_a_quarter_longer("bar with one more", bar(one_more), 2.36505e-5);
    takes_at_most_a_quarter_longer("bar shuffled", bar(shuffled), 2.36505e-5);
    return 0;
  }

  is_solved("bar by node", bar(by_node), 2.36505e-5, 100);
  is_solved("heat in cubes", block(1), 3.49784, 80);
  is_solved("heat in long bricks", block(2), 2.59763, 80);
  is_solved("heat in flat bricks", block(0.25), 4.32610, 80);
  the_limit_counts_every_iteration();
  is_solved("panel by component", panel(), 2.20980e-3);
}
