// Finite element models, as an engineering program would hand them to the library.
#pragma once

#include <algorithm>
#include <array>
#include <cmath>
#include <numeric>
#include <random>

#include "testing.hpp"

// The numbers that a seed gives, from which a test draws its model.
struct Random : std::mt19937_64 {
  using std::mt19937_64::mt19937_64;

  int between(int low, int high) { return low + int((*this)() % (high - low + 1)); }
};

struct Model {
  const char *name;
  Entries entries;
  std::vector<double> loads;
  std::vector<sparse::Fixed> fixed;

  Model(const char *name, size_t unknowns, size_t entry_count) : name(name), entries(unknowns), loads(unknowns) {
    entries.rows.reserve(entry_count);
    entries.columns.reserve(entry_count);
    entries.values.reserve(entry_count);
  }

  // Adds unknowns that have no entries, and returns the first.
  int add_unknowns(int count) {
    loads.resize(loads.size() + count);
    entries.row_starts.resize(loads.size() + 1);
    return loads.size() - count;
  }

  void link(int a, int b, double strength) {
    if (strength == 0) return;
    entries.add(a, a, strength), entries.add(a, b, -strength);
    entries.add(b, a, -strength), entries.add(b, b, strength);
  }

  // Numbers another model after this one, without its supports, and returns its first unknown.
  int append(const Model &other) {
    int first = add_unknowns(other.loads.size());
    const Entries &its = other.entries;
    for (size_t k = 0; k < its.rows.size(); k++) entries.add(first + its.rows[k], first + its.columns[k], its.values[k]);
    std::ranges::copy(other.loads, loads.begin() + first);
    return first;
  }

  void unload() { std::ranges::fill(loads, 0); }
};

inline void shuffle(Entries &entries) {
  std::mt19937_64 random(1);
  for (size_t left = entries.rows.size(); left > 1; left--) {
    size_t pick = random() % left;
    std::swap(entries.rows[left - 1], entries.rows[pick]);
    std::swap(entries.columns[left - 1], entries.columns[pick]);
    std::swap(entries.values[left - 1], entries.values[pick]);
  }
}

// Gives the unknowns new numbers at random.
inline Model scrambled(Model model) {
  std::vector<int> number(model.loads.size());
  std::iota(number.begin(), number.end(), 0);
  std::ranges::shuffle(number, std::mt19937_64(3));
  for (int32_t &row : model.entries.rows) row = number[row];
  for (int32_t &column : model.entries.columns) column = number[column];
  for (sparse::Fixed &given : model.fixed) given.unknown = number[given.unknown];
  std::vector<double> loads = model.loads;
  for (size_t row = 0; row < loads.size(); row++) model.loads[number[row]] = loads[row];
  return model;
}

// The stiffness of a steel brick with eight nodes, by Gauss quadrature. Bit `d` of a corner's number
// says which end of axis `d` it's at.
inline std::array<std::array<double, 24>, 24> steel_brick(std::array<double, 3> sides) {
  const double young = 210e9, poisson = 0.3;
  const double shear = young / (2 + 2 * poisson), lame = 2 * shear * poisson / (1 - 2 * poisson);
  std::array<std::array<double, 24>, 24> stiffness{};
  for (int point = 0; point < 8; point++) {
    double slope[8][3];
    for (int corner = 0; corner < 8; corner++) {
      for (int d = 0; d < 3; d++) {
        slope[corner][d] = (corner >> d & 1 ? 1 : -1) / sides[d];
        for (int other : {(d + 1) % 3, (d + 2) % 3}) {
          slope[corner][d] *= 0.5 + ((corner ^ point) >> other & 1 ? -0.5 : 0.5) / std::sqrt(3.0);
        }
      }
    }
    for (int row = 0; row < 24; row++) {
      for (int column = 0; column < 24; column++) {
        const double *a = slope[row / 3], *b = slope[column / 3];
        int i = row % 3, j = column % 3;
        double along = i == j ? a[0] * b[0] + a[1] * b[1] + a[2] * b[2] : 0;
        stiffness[row][column] +=
            (lame * a[i] * b[j] + shear * (a[j] * b[i] + along)) * sides[0] * sides[1] * sides[2] / 8;
      }
    }
  }
  return stiffness;
}

// A steel bar that's clamped at one end and loaded across the other, given element by element.
inline Model steel_bar(int length, int width, std::array<double, 3> sides = {0.01, 0.01, 0.01}) {
  int along = length + 1, across = width + 1;
  Model model("steel bar", 3 * along * across * across, size_t{576} * length * width * width);
  auto stiffness = steel_brick(sides);
  for (int node = 0; node < along * across * across; node++) {
    int x = node % along, y = node / along % across, z = node / along / across;
    for (int d = 0; d < 3 && x == 0; d++) model.fixed.push_back({3 * node + d, 0});
    if (x == length) model.loads[3 * node + 2] = -1000.0 / (across * across);
    if (x == length || y == width || z == width) continue;

    auto unknown = [&](int k) { return 3 * (node + (k / 3 & 1) + along * ((k / 6 & 1) + across * (k / 12))) + k % 3; };
    for (int a = 0; a < 24; a++) {
      for (int b = 0; b < 24; b++) model.entries.add(unknown(a), unknown(b), stiffness[a][b]);
    }
  }
  return model;
}

// A cube of bricks whose conductivities differ by up to `contrast` times, with its surface held at
// known temperatures. Its nodes are numbered at random, and its entries are in no order.
inline Model mixed_cube(int bricks, double contrast = 100) {
  int side = bricks + 1;
  Model model("mixed cube", side * side * side, size_t{64} * bricks * bricks * bricks);
  std::mt19937_64 random(2);
  std::vector<int> number(side * side * side);
  std::iota(number.begin(), number.end(), 0);
  std::ranges::shuffle(number, random);

  const double by_distance[] = {1.0 / 3, 0, -1.0 / 12, -1.0 / 12};
  for (int node = 0; node < side * side * side; node++) {
    int x = node % side, y = node / side % side, z = node / side / side;
    if (x % bricks == 0 || y % bricks == 0 || z % bricks == 0) {
      model.fixed.push_back({number[node], 20 + (10.0 * x + 20.0 * y + 50.0 * z) / bricks});
    }
    if (x == bricks || y == bricks || z == bricks) continue;

    double conductivity = std::pow(contrast, std::uniform_real_distribution()(random));
    auto corner = [&](int c) { return number[node + (c & 1) + side * ((c >> 1 & 1) + side * (c >> 2))]; };
    for (int a = 0; a < 8; a++) {
      for (int b = 0; b < 8; b++) {
        model.entries.add(corner(a), corner(b), conductivity * by_distance[__builtin_popcount(a ^ b)]);
      }
    }
  }
  shuffle(model.entries);
  return model;
}

// An evenly heated sheet with one edge held at a fixed temperature, given link by link. The links
// that cross that edge's direction conduct `grain` times as well as the others.
inline Model heated_sheet(int side, double grain = 1) {
  Model model("heated sheet", side * side, size_t{8} * side * (side - 1));
  for (int node = 0; node < side * side; node++) {
    if (node % side > 0) model.link(node, node - 1, 0.8 * grain);
    if (node >= side) model.link(node, node - side, 0.8);
    if (node % side == 0) model.fixed.push_back({node, 20});
    model.loads[node] = 1e-4;
  }
  return model;
}

// A grid with x changing fastest, and no loads or supports. Node (x, y) is linked to the one before it
// along each axis by `strength(x, y, axis)`, unless that's 0.
template <class Strength>
Model linked_grid(int width, int height, Strength strength) {
  Model model("grid", width * height, size_t{8} * width * height);
  for (int node = 0; node < width * height; node++) {
    int x = node % width, y = node / width;
    if (x > 0) model.link(node, node - 1, strength(x, y, 0));
    if (y > 0) model.link(node, node - width, strength(x, y, 1));
  }
  return model;
}

inline Model linked_grid(int width, int height) {
  return linked_grid(width, height, [](int, int, int) { return 1.0; });
}

// Fixes the edge x = 0 of a grid that's this wide.
inline Model with_edge_fixed(Model model, int width, double value) {
  for (size_t node = 0; node < model.loads.size(); node += width) model.fixed.push_back({int64_t(node), value});
  return model;
}

// A grid whose edge x = 0 is fixed at 300, with a load of 0.1 on each node of the opposite edge.
inline Model loaded_sheet(int width, int height, double strength_along_y = 1) {
  Model model = linked_grid(width, height, [&](int, int, int axis) { return axis == 0 ? 1 : strength_along_y; });
  for (int y = 0; y < height; y++) model.loads[width * y + width - 1] = 0.1;
  return with_edge_fixed(model, width, 300);
}

// Imposes the known values by a large diagonal and load, and leaves nothing fixed.
inline Model with_penalties(Model model, double penalty) {
  for (sparse::Fixed given : model.fixed) {
    model.entries.add(given.unknown, given.unknown, penalty);
    model.loads[given.unknown] += penalty * given.value;
  }
  model.fixed.clear();
  return model;
}
