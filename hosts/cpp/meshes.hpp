// Blocks of elements that are solid or conduct heat, with their unknowns numbered in various ways.
#pragma once

#include <utility>

#include "models.hpp"

using Point = std::array<double, 3>;

enum class Numbering {
  by_node,
  nodes_shuffled,
  without_clamped,  // The fixed face is taken out of the system.
  by_component,
  one_more,      // An unknown at the end has 1 on the diagonal, and nothing else.
  with_rollers,  // The y displacements of the face y = 0 are taken out.
  shuffled,
  parts_shuffled,  // Each node's unknowns are side by side, in an order of their own.
};

// The face x = 0 is fixed at 0. On the opposite one, a solid has 1,000 N along its last axis, shared
// equally among the nodes, and heat has a flow of 1 into the last corner.
struct Mesh {
  std::array<int, 3> bricks;  // With none along z, it's a plane of quadrilaterals.
  Point sides = {0.01, 0.01, 0.01};
  bool is_solid = true;
  double poisson = 0.3;
  Numbering numbering = Numbering::by_node;
  int degree = 1;       // Of the elements' polynomials, up to 3.
  double jitter = 0;    // How far nodes stray along x and y, as a fraction of their spacing.
  double contrast = 1;  // By how many times the elements' materials may differ.

  int axes() const { return bricks[2] > 0 ? 3 : 2; }
  int parts() const { return is_solid ? axes() : 1; }
  int nodes_along(int axis) const { return degree * bricks[axis] + 1; }
  int node_count() const { return nodes_along(0) * nodes_along(1) * nodes_along(2); }
  int node_at(int x, int y, int z) const { return (x * nodes_along(1) + y) * nodes_along(2) + z; }
};

// Lists a grid's places, with z changing fastest.
inline std::vector<std::array<int, 3>> grid(int xs, int ys, int zs) {
  std::vector<std::array<int, 3>> places;
  for (int at = 0; at < xs * ys * zs; at++) places.push_back({at / zs / ys, at / zs % ys, at % zs});
  return places;
}

// An element's nodes, and its Gauss points too.
inline auto element_grid(const Mesh &mesh) {
  return grid(mesh.degree + 1, mesh.degree + 1, mesh.axes() == 3 ? mesh.degree + 1 : 1);
}

// The value and slope at `t` of the polynomial that's 1 at node `own` of a unit edge, and 0 at the others.
inline std::pair<double, double> lagrange(int degree, int own, double t) {
  double value = 1, slope = 0;
  for (int other = 0; other <= degree; other++) {
    if (other == own) continue;
    double factor = (t * degree - other) / (own - other);
    slope = slope * factor + value * degree / (own - other);
    value *= factor;
  }
  return {value, slope};
}

// Sets the gradient of each node's shape function at a Gauss point, and returns that point's volume.
inline double find_gradients(const Mesh &mesh, const std::vector<Point> &nodes, std::array<int, 3> point,
                             std::vector<Point> &gradients) {
  const double places[][4] = {{0.21132486540518713, 0.7886751345948129},
                              {0.1127016653792583, 0.5, 0.8872983346207417},
                              {0.0694318442029737, 0.3300094782075719, 0.6699905217924281, 0.9305681557970263}};
  const double weights[][4] = {{0.5, 0.5},
                               {5.0 / 18, 8.0 / 18, 5.0 / 18},
                               {0.1739274225687269, 0.3260725774312731, 0.3260725774312731, 0.1739274225687269}};
  Point jacobian[3] = {{}, {}, {0, 0, mesh.axes() == 3 ? 0.0 : 1.0}};
  gradients.clear();
  for (auto own : element_grid(mesh)) {
    Point local = {1, 1, mesh.axes() == 3 ? 1.0 : 0.0};
    for (int d = 0; d < mesh.axes(); d++) {
      auto [value, slope] = lagrange(mesh.degree, own[d], places[mesh.degree - 1][point[d]]);
      for (int i = 0; i < 3; i++) local[i] *= i == d ? slope : value;
    }
    for (int k = 0; k < 9; k++) jacobian[k / 3][k % 3] += local[k / 3] * (nodes[gradients.size()][k % 3] - nodes[0][k % 3]);
    gradients.push_back(local);
  }

  auto cofactor = [&](int i, int j) {
    const Point &a = jacobian[(i + 1) % 3], &b = jacobian[(i + 2) % 3];
    return a[(j + 1) % 3] * b[(j + 2) % 3] - a[(j + 2) % 3] * b[(j + 1) % 3];
  };
  double volume = 0;
  for (int j = 0; j < 3; j++) volume += jacobian[0][j] * cofactor(0, j);
  for (Point &gradient : gradients) {
    Point local = std::exchange(gradient, {});
    for (int k = 0; k < 9; k++) gradient[k % 3] += cofactor(k / 3, k % 3) * local[k / 3] / volume;
  }
  for (int d = 0; d < mesh.axes(); d++) volume *= weights[mesh.degree - 1][point[d]];
  return volume;
}

// An element's matrix, row by row, for Young's modulus 210e9 or conductivity 1.
inline std::vector<double> element_matrix(const Mesh &mesh, const std::vector<Point> &nodes) {
  const double shear = 210e9 / (2 + 2 * mesh.poisson), lame = 2 * shear * mesh.poisson / (1 - 2 * mesh.poisson);
  int parts = mesh.parts(), size = parts * nodes.size();
  std::vector<double> matrix(size * size);
  std::vector<Point> gradients;
  for (auto point : element_grid(mesh)) {
    double volume = find_gradients(mesh, nodes, point, gradients);
    for (int k = 0; k < size * size; k++) {
      const Point &a = gradients[k / size / parts], &b = gradients[k % size / parts];
      int i = k / size % parts, j = k % parts;
      double along = i == j ? a[0] * b[0] + a[1] * b[1] + a[2] * b[2] : 0;
      matrix[k] += volume * (mesh.is_solid ? lame * (a[i] * b[j]) + shear * (a[j] * b[i] + along) : along);
    }
  }
  return matrix;
}

// Returns the number of each node's each part, or -1 if it's taken out.
inline std::vector<int> number_unknowns(const Mesh &mesh, std::mt19937_64 &random) {
  using enum Numbering;
  int parts = mesh.parts(), face = mesh.node_at(1, 0, 0), count = 0;
  std::vector<int> order(mesh.node_count()), numbers;
  std::iota(order.begin(), order.end(), 0);
  if (mesh.numbering == nodes_shuffled) std::ranges::shuffle(order, random);
  for (int node = 0; node < mesh.node_count(); node++) {
    for (int part = 0; part < parts; part++) {
      bool is_roller = node % face < mesh.nodes_along(2) && part == 1;
      if (mesh.numbering == without_clamped) numbers.push_back(node < face ? -1 : count++);
      else if (mesh.numbering == with_rollers) numbers.push_back(is_roller ? -1 : count++);
      else if (mesh.numbering == by_component) numbers.push_back(part * mesh.node_count() + node);
      else numbers.push_back(parts * order[node] + part);
    }
    if (mesh.numbering == parts_shuffled) std::shuffle(numbers.end() - parts, numbers.end(), random);
  }
  if (mesh.numbering == shuffled) std::ranges::shuffle(numbers, random);
  return numbers;
}

struct MeshModel : Model {
  int tip;  // A solid's unknown along the load at the middle of the loaded face, or where heat enters.
};

inline MeshModel model_of(const Mesh &mesh) {
  std::mt19937_64 random(4);
  auto fraction = [&] { return std::uniform_real_distribution()(random); };
  int parts = mesh.parts(), face = mesh.node_at(1, 0, 0);
  std::vector<int> numbers = number_unknowns(mesh, random);
  int count = std::ranges::max(numbers) + 1;
  bool has_one_more = mesh.numbering == Numbering::one_more;
  MeshModel model{{"mesh", size_t(count + has_one_more), 0}, numbers.back()};
  if (has_one_more) model.entries.add(count, count, 1);

  for (int k = 0; k < parts * face; k++) {
    if (numbers[k] >= 0) model.fixed.push_back({numbers[k], 0});
  }
  if (mesh.is_solid) {
    auto loaded = [&](int node) { return numbers[parts * (mesh.node_count() - face + node + 1) - 1]; };
    for (int node = 0; node < face; node++) {
      if (loaded(node) >= 0) model.loads[loaded(node)] = 1000.0 / face;
    }
    model.tip = loaded(face / 2);
  } else {
    model.loads[model.tip] = 1;
  }

  std::vector<Point> points;
  for (auto [x, y, _] : grid(mesh.nodes_along(0), mesh.nodes_along(1), 1)) {
    Point place = {x + mesh.jitter * (2 * fraction() - 1), y + mesh.jitter * (2 * fraction() - 1), 0};
    for (; place[2] < mesh.nodes_along(2); place[2]++) {
      points.push_back(place);
      for (int d = 0; d < 3; d++) points.back()[d] *= mesh.sides[d] / mesh.degree;
    }
  }

  std::vector<double> matrix;
  for (auto [x, y, z] : grid(mesh.bricks[0], mesh.bricks[1], std::max(mesh.bricks[2], 1))) {
    std::vector<Point> nodes;
    std::vector<int> unknowns;
    for (auto [i, j, k] : element_grid(mesh)) {
      int node = mesh.node_at(mesh.degree * x + i, mesh.degree * y + j, mesh.degree * z + k);
      nodes.push_back(points[node]);
      for (int part = 0; part < parts; part++) unknowns.push_back(numbers[parts * node + part]);
    }
    if (matrix.empty() || (mesh.jitter > 0 && z == 0)) matrix = element_matrix(mesh, nodes);

    double material = std::pow(mesh.contrast, fraction());
    for (size_t k = 0; k < matrix.size(); k++) {
      int row = unknowns[k / unknowns.size()], column = unknowns[k % unknowns.size()];
      if (row >= 0 && column >= 0) model.entries.add(row, column, material * matrix[k]);
    }
  }
  return model;
}
