// Models in which some unknowns follow others.
#pragma once

#include <deque>

#include "meshes.hpp"

struct TiedModel : Model {
  std::deque<std::vector<sparse::Leader>> leaders;
  std::vector<sparse::Tie> ties;

  TiedModel(Model model) : Model(std::move(model)) {}
  TiedModel(TiedModel &&) = default;  // A copy's ties would point into the original.

  void tie(int follower, std::vector<sparse::Leader> own, double constant = 0) {
    leaders.push_back(std::move(own));
    ties.push_back({follower, constant, {leaders.back().data(), leaders.back().size()}});
  }
};

// Two grids side by side. The first's near edge is fixed at 300, and the second's far edge is loaded.
inline TiedModel glued_grids(int width, int height, double weight = 1) {
  TiedModel model(with_edge_fixed(linked_grid(width, height), width, 300));
  int second = model.append(linked_grid(width, height));
  for (int y = 0; y < height; y++) {
    model.tie(second + y * width, {{y * width + width - 1, weight}});
    model.loads[second + y * width + width - 1] = 0.1;
  }
  return model;
}

// A grid whose near edge is fixed at 0, and whose far edge follows one more unknown, which is loaded.
inline TiedModel grid_with_terminal(int width, int height) {
  TiedModel model(with_edge_fixed(linked_grid(width, height), width, 0));
  int terminal = model.add_unknowns(1);
  model.loads[terminal] = 0.01 * height;
  for (int y = 0; y < height; y++) model.tie(y * width + width - 1, {{terminal, 1}});
  return model;
}

// The first unknown of a node on a mesh's far face.
inline int far_unknown(const Mesh &mesh, int y, int z) { return mesh.parts() * mesh.node_at(mesh.nodes_along(0) - 1, y, z); }

// Two such meshes end to end. The first is held, and the second is loaded.
inline TiedModel glued_meshes(const Mesh &half) {
  Model part = model_of(half);
  TiedModel model(part);
  model.unload();
  int second = model.append(part), far = far_unknown(half, 0, 0);
  for (int k = 0; k < second - far; k++) model.tie(second + k, {{far + k, 1}});
  return model;
}

inline TiedModel bar_on_a_slope(const Mesh &mesh) {
  TiedModel model(model_of(mesh));
  for (size_t x = far_unknown(mesh, 0, 0); x < model.loads.size(); x += 3) model.tie(x + 2, {{int64_t(x), 0.75}});
  return model;
}

// The far face follows six more unknowns, which are a plate's displacements and rotations.
inline TiedModel bar_with_a_plate(const Mesh &mesh) {
  TiedModel model(model_of(mesh));
  model.unload();
  const int X = model.add_unknowns(6), Y = X + 1, Z = X + 2, P = X + 3, Q = X + 4, R = X + 5;
  model.loads[Z] = 1000;
  for (auto [_, j, k] : grid(1, mesh.nodes_along(1), mesh.nodes_along(2))) {
    double y = mesh.sides[1] * (j - mesh.bricks[1] / 2.0), z = mesh.sides[2] * (k - mesh.bricks[2] / 2.0);
    int first = far_unknown(mesh, j, k);
    model.tie(first, {{X, 1}, {Q, z}, {R, -y}});
    model.tie(first + 1, {{Y, 1}, {P, -z}});
    model.tie(first + 2, {{Z, 1}, {P, y}});
  }
  return model;
}
