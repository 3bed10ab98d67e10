// Times the library on finite element models: `sh hosts/cpp/run.sh bench bar cube sheet`. With no
// models named it runs those three, which are the ones that it was tuned on.
#include <chrono>

#include "models.hpp"

template <class Call>
static double seconds_for(Call call) {
  auto start = std::chrono::steady_clock::now();
  call();
  return std::chrono::duration<double>(std::chrono::steady_clock::now() - start).count();
}

static void run(const char *name, Model model, bool with_best_work = true) {
  size_t size = model.loads.size(), work_size = 0;
  sparse::Matrix matrix;
  sparse::Report report;
  std::vector<double> x(size);
  double assembly = seconds_for([&] { matrix = model.entries.assemble(); });
  model.entries.rows = std::vector<int32_t>();  // It's only scratch now.
  double solving = seconds_for([&] {
    work_size = with_best_work ? sparse::best_work_size(matrix) : sparse::work_size(size);
    std::vector<double> work(work_size);
    report = sparse::solve(matrix, model.loads, model.fixed, x, work);
  });
  std::printf("%-8s %8zu unknowns, assembly %.3f s, solving %.3f s, %lld iterations, work %.0f MB\n", name, size,
              assembly, solving, static_cast<long long>(report.iterations), 8e-6 * work_size);

  // The error is worked out again here, without the library's help.
  std::vector<long double> errors = product(matrix, x);
  for (size_t row = 0; row < size; row++) errors[row] -= model.loads[row];
  for (sparse::Fixed given : model.fixed) errors[given.unknown] = 0;
  long double squares = std::inner_product(errors.begin(), errors.end(), errors.begin(), 0.0L);
  EXPECT(std::sqrt(squares) <= 1.001 * report.tolerance);
}

// Assembles and solves a sheet of nine nodes many times over.
static void run_tiny() {
  const int repeats = 100'000;
  const Model model = heated_sheet(3);
  Entries entries = model.entries;
  std::vector<double> x(9), work(sparse::work_size(9));
  double seconds = seconds_for([&] {
    for (int i = 0; i < repeats; i++) {
      entries = model.entries;
      std::ranges::fill(x, 0);
      sparse::solve(entries.assemble(), model.loads, model.fixed, x, work);
    }
  });
  std::printf("tiny            9 unknowns, assembly and solving %.2f us\n", 1e6 * seconds / repeats);
}

int main(int argc, char **argv) {
  std::vector<std::string> names(argv + 1, argv + argc);
  if (names.empty()) names = {"bar", "cube", "sheet"};
  for (const std::string &name : names) {
    if (name == "bar") run("bar", steel_bar(160, 24));
    else if (name == "cube") run("cube", mixed_cube(100));
    else if (name == "lean") run("lean", mixed_cube(100), false);
    else if (name == "sheet") run("sheet", heated_sheet(1000));
    else if (name == "slab") run("slab", steel_bar(61, 19, {0.03, 0.01, 0.004}));
    else if (name == "contrast") run("contrast", mixed_cube(60, 1e6));
    else if (name == "grain") run("grain", heated_sheet(500, 0.01));
    else if (name == "small") run("small", heated_sheet(70));
    else if (name == "tiny") run_tiny();
    else EXPECT(!"the model is bar, cube, lean, sheet, slab, contrast, grain, small or tiny");
  }
}
