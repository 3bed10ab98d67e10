// Runs and times systems of millions of entries, and counts the allocations that they cause.
#include <atomic>
#include <chrono>
#include <cmath>

#include <pthread.h>

#include "ties.hpp"

using std::vector;

static std::atomic<size_t> allocated_bytes;

// These take the place of glibc's, for the library too.
extern "C" {
void *__libc_malloc(size_t), *__libc_calloc(size_t, size_t), *__libc_realloc(void *, size_t);
void *malloc(size_t size) noexcept { return allocated_bytes += size, __libc_malloc(size); }
void *calloc(size_t n, size_t size) noexcept { return allocated_bytes += n * size, __libc_calloc(n, size); }
void *realloc(void *block, size_t size) noexcept { return allocated_bytes += size, __libc_realloc(block, size); }
}

struct Cost {
  double seconds;
  size_t bytes;
};

template <class Call>
static Cost cost_of(Call call) {
  auto start = std::chrono::steady_clock::now();
  size_t before = allocated_bytes;
  call();
  return {std::chrono::duration<double>(std::chrono::steady_clock::now() - start).count(), allocated_bytes - before};
}

// A model that has no loads, with its solution.
struct Known : Model {
  vector<double> expected;
};

// A cube of trilinear bricks that conduct heat, with 64 entries for each. Its surface is held at
// temperatures that vary linearly, so the inside has to do the same.
static Known cube(int bricks) {
  int side = bricks + 1;
  Known model{Model("cube of bricks", side * side * side, 0), {}};
  const double by_distance[] = {1.0 / 3, 0, -1.0 / 12, -1.0 / 12};
  for (int node = 0; node < side * side * side; node++) {
    int x = node % side, y = node / side % side, z = node / side / side;
    model.expected.push_back((x + 2.0 * y + 3.0 * z) / bricks);
    if (x % bricks == 0 || y % bricks == 0 || z % bricks == 0) model.fixed.push_back({node, model.expected[node]});
    if (x == bricks || y == bricks || z == bricks) continue;

    auto corner = [&](int c) { return node + (c & 1) + side * ((c >> 1 & 1) + side * (c >> 2)); };
    for (int a = 0; a < 8; a++) {
      for (int b = 0; b < 8; b++) model.entries.add(corner(a), corner(b), by_distance[__builtin_popcount(a ^ b)]);
    }
  }
  return model;
}

// A hub with a spring to every other node, so one row is full. Holding one spoke holds them all.
static Known hub(int size) {
  Known model{Model("hub and spokes", size, 0), vector(size, 2.5)};
  model.fixed = {{1, 2.5}};
  for (int spoke = 1; spoke < size; spoke++) model.link(0, spoke, 1);
  return model;
}

static void run(const Known &model, int threads) {
  size_t size = model.expected.size();
  Entries entries = model.entries;
  vector<double> x(size), work(sparse::work_size(size));
  sparse::Matrix matrix;
  sparse::Report report;

  // All of the hub's error passes through one spring, which can magnify it 1,000 times in `x`.
  sparse::Options options{.relative_tolerance = 1e-9};
  sparse_limit_threads(threads);
  Cost assembly = cost_of([&] { matrix = entries.assemble(); });
  Cost solving = cost_of([&] { report = sparse::solve(matrix, model.loads, model.fixed, x, work, options); });
  std::printf("  threads: %d, assembly: %.2f s, %lld iterations: %.2f s, allocated: %zu bytes\n", threads,
              assembly.seconds, static_cast<long long>(report.iterations), solving.seconds,
              assembly.bytes + solving.bytes);

  // The runtime allocates 40 KB once for its parallel loops, and 7 KB whenever it starts helpers.
  EXPECT(assembly.bytes + solving.bytes < 64 * 1024);
  for (size_t i = 0; i < size; i++) EXPECT(std::abs(x[i] - model.expected[i]) < 1e-5);
  for (sparse::Fixed given : model.fixed) EXPECT(x[given.unknown] == given.value);
}

static void run(Known model) {
  std::printf("%s: %zu unknowns, %zu entries\n", model.name, model.expected.size(), model.entries.rows.size());
  shuffle(model.entries);
  for (int threads : {1, 4}) run(model, threads);
}

// Solves with the least work, which means the diagonal alone, and compares the faster ways with that.
static void agrees_with_any_work(Model model, bool is_scattered) {
  size_t size = model.loads.size();
  sparse::Matrix matrix = model.entries.assemble();
  EXPECT((sparse::best_work_size(matrix) > sparse::work_size(size)) == is_scattered);

  int64_t iterations = 0;
  auto solution = [&](size_t work_size, int threads) {
    vector<double> x(size), work(work_size, NAN);
    sparse_limit_threads(threads);
    Cost cost = cost_of([&] { iterations = sparse::solve(matrix, model.loads, model.fixed, x, work).iterations; });
    EXPECT(cost.bytes < 64 * 1024);
    return x;
  };

  vector<double> plain = solution(sparse_min_work_per_unknown * size, 4);
  int64_t plain_iterations = iterations;
  double largest = std::abs(std::ranges::max(plain, {}, [](double item) { return std::abs(item); }));
  for (size_t work_size : {sparse::work_size(size), sparse::best_work_size(matrix)}) {
    vector<double> x = solution(work_size, 4);
    std::printf("%s: %lld iterations with %zu doubles for each unknown, and %lld with the least\n", model.name,
                static_cast<long long>(iterations), work_size / size, static_cast<long long>(plain_iterations));
    EXPECT(2 * iterations < plain_iterations && solution(work_size, 1) == x);
    for (size_t i = 0; i < size; i++) EXPECT(std::abs(x[i] - plain[i]) < 1e-5 * largest);
  }
}

// Ties take no memory but `work`, and give the same bits on any number of threads.
static void keeps_ties_in_work(TiedModel model) {
  sparse::Matrix matrix = model.entries.assemble();
  auto solution = [&](int threads) {
    size_t work_size;
    sparse_limit_threads(threads);
    size_t bytes = cost_of([&] { work_size = sparse::best_tied_work_size(matrix, model.ties); }).bytes;
    vector<double> x(model.loads.size()), work(work_size, NAN);
    bytes += cost_of([&] { sparse::solve_tied(matrix, model.loads, model.fixed, model.ties, x, work); }).bytes;
    std::printf("%zu ties: allocated: %zu bytes\n", model.ties.size(), bytes);
    EXPECT(bytes < 64 * 1024);
    return x;
  };
  EXPECT(solution(1) == solution(4));
}

// A renumbered matrix is rounded, and that mustn't decide the outcome.
static void sees_past_renumbering() {
  Model model = scrambled(heated_sheet(320));
  size_t size = model.loads.size();
  int32_t anchor = model.fixed[0].unknown;
  model.entries.add(anchor, anchor, 1e-7);
  sparse::Matrix matrix = model.entries.assemble();
  vector<double> x(size), work(sparse::best_work_size(matrix));
  sparse_limit_threads(4);
  sparse::Failure failure = thrown_by([&] { sparse::solve(matrix, model.loads, model.fixed, x, work, {.relative_tolerance = 1e-20}); });
  EXPECT(failure.problem.kind == sparse_Problem_stalled && x == vector<double>(size));

  // With nothing fixed, it's held only by a spring that's weaker than that rounding.
  sparse::solve(matrix, model.loads, {}, x, work, {.relative_tolerance = 1e-2});
  EXPECT(std::abs(x[anchor] * 1e-7 / (size * 1e-4) - 1) < 1e-2);
}

static void runs_on_the_stack_that_it_asks_for() {
  pthread_attr_t attributes;
  pthread_attr_init(&attributes);
  pthread_attr_setstacksize(&attributes, sparse_stet_stack);
  pthread_t thread;
  auto work = [](void *) -> void * {
    run(hub(200'000));
    agrees_with_any_work(steel_bar(30, 9), false);
    keeps_ties_in_work(bar_with_a_plate({.bricks = {30, 9, 9}}));
    return nullptr;
  };
  EXPECT(pthread_create(&thread, &attributes, work, nullptr) == 0 && pthread_join(thread, nullptr) == 0);
}

int main(int argc, char **argv) {
  run(cube(argc > 1 ? std::atoi(argv[1]) : 64));
  run(hub(1'000'000));
  agrees_with_any_work(mixed_cube(50), true);
  agrees_with_any_work(heated_sheet(200), false);
  agrees_with_any_work(scrambled(heated_sheet(320)), true);
  keeps_ties_in_work(grid_with_terminal(5, 200'000));
  sees_past_renumbering();
  runs_on_the_stack_that_it_asks_for();
}
