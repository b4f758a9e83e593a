// A C++20 wrapper for wildfire.h, which documents each call. It frees what the library allocates,
// and turns a refusal into an exception.
#pragma once

#include <chrono>
#include <memory>
#include <optional>
#include <span>
#include <stdexcept>
#include <string>
#include <vector>

#include "wildfire.h"

// A console may leave out a road's speed and capacity, and a neighborhood's vehicles and time to get
// ready. They're then 0, which is their default, but -Wextra would warn of each.
#pragma GCC diagnostic ignored "-Wmissing-field-initializers"

// The types in wildfire.h are hidden from other shared objects, so those that hold them must be too.
// So must a console's own, which is why README.md builds with -fvisibility=hidden.
namespace wildfire __attribute__((visibility("hidden"))) {

using Cell = wildfire_Cell;
using CrewStatus = wildfire_CrewStatus;
using Event = wildfire_Event;
using Ignition = wildfire_Ignition;
using NeighborhoodStatus = wildfire_NeighborhoodStatus;
using NeighborhoodTraffic = wildfire_NeighborhoodTraffic;
using RoadTraffic = wildfire_RoadTraffic;
using Scenario = wildfire_Scenario;
using Weather = wildfire_Weather;

// Time since the exercise began.
using Time = std::chrono::milliseconds;

// Lends a vector to the library, as one of the lists in a town's plan. It's read in place.
template <typename List, typename Item>
List lend(const std::vector<Item> &items) {
  return {const_cast<Item *>(items.data()), items.size(), 0};
}

struct Ring {
  std::vector<wildfire_Corner> corners;
  bool is_island;
};

// A scenario or a command was refused, and nothing has changed.
class Refused : public std::runtime_error {
 public:
  explicit Refused(const wildfire_Problem &problem) : runtime_error(describe(problem)), problem(problem) {}

  wildfire_Problem problem;

 private:
  static std::string describe(const wildfire_Problem &problem) {
    wildfire_Text text = wildfire_describe(&problem);
    std::string message(text.data, text.size);
    wildfire_drop_Text(&text);
    return message;
  }
};

// A span points into the exercise, and is good until the next call that isn't const.
class Exercise {
 public:
  explicit Exercise(const Scenario &scenario) {
    // A byte that isn't a fuel, such as a raster's "no data", stops the call before it begins.
    wildfire_ExerciseOrProblem made;
    auto status = wildfire_TRY(nullptr, made = wildfire_Exercise_new(&scenario));
    if (status == wildfire_OUT_OF_MEMORY) throw std::bad_alloc();
    if (status != wildfire_RETURNED) {
      throw std::runtime_error(std::string("the scenario can't be read, and may have an unknown fuel: ") + wildfire_stopped());
    }
    if (made.kind == wildfire_ExerciseOrProblem_failed) throw Refused(made.failed);
    handle = made.ok;
  }

  Exercise(const Exercise &) = delete;
  Exercise &operator=(const Exercise &) = delete;
  ~Exercise() { wildfire_drop_Exercise(&handle); }

  void advance_to(Time time) { check(wildfire_Exercise_advance_to(&handle, time.count())); }
  void ignite(Cell cell, int64_t number) { check(wildfire_Exercise_ignite(&handle, &cell, number)); }
  void set_weather(Weather weather) { check(wildfire_Exercise_set_weather(&handle, &weather)); }
  void recall_crew(int64_t crew) { check(wildfire_Exercise_recall_crew(&handle, crew)); }
  void order_evacuation(int64_t neighborhood) { check(wildfire_Exercise_order_evacuation(&handle, neighborhood)); }
  void block_road(int64_t road) { check(wildfire_Exercise_block_road(&handle, road)); }
  void clear_road(int64_t road) { check(wildfire_Exercise_clear_road(&handle, road)); }

  int64_t send_crew(const std::vector<Cell> &path, double meters_per_hour) {
    wildfire_Assignment assignment = {.path = {path.data(), path.size()}, .meters_per_hour = meters_per_hour};
    auto sent = wildfire_Exercise_send_crew(&handle, &assignment);
    if (sent.kind == wildfire_IntOrProblem_failed) throw Refused(sent.failed);
    return sent.ok;
  }

  Time time() const { return Time(wildfire_Exercise_time(&handle)); }
  std::span<const wildfire_State> states() const { return view(wildfire_Exercise_states(&handle)); }
  std::span<const Ignition> ignitions() const { return view(wildfire_Exercise_ignitions(&handle)); }
  std::span<const Event> events() const { return view(wildfire_Exercise_events(&handle)); }
  std::span<const bool> open_roads() const { return view(wildfire_Exercise_open_roads(&handle)); }
  std::span<const bool> blocked_roads() const { return view(wildfire_Exercise_blocked_roads(&handle)); }

  std::optional<Ignition> ignition_of(Cell cell) const {
    auto found = wildfire_Exercise_ignition_of(&handle, &cell);
    return found.is_some ? std::optional(found.value) : std::nullopt;
  }

  std::vector<Ring> perimeter() const {
    auto list = wildfire_Exercise_perimeter(&handle);
    std::unique_ptr<wildfire_RingList, void (*)(wildfire_RingList *)> owner(&list, wildfire_drop_RingList);
    std::vector<Ring> rings;
    for (const auto &[corners, is_island] : std::span(list.data, list.size)) {
      rings.push_back({{corners.data, corners.data + corners.size}, is_island});
    }
    return rings;
  }

  std::vector<NeighborhoodStatus> neighborhoods() const {
    return take(wildfire_Exercise_neighborhoods(&handle), wildfire_drop_NeighborhoodStatusList);
  }

  std::vector<NeighborhoodTraffic> neighborhood_traffic() const {
    return take(wildfire_Exercise_neighborhood_traffic(&handle), wildfire_drop_NeighborhoodTrafficList);
  }

  std::vector<RoadTraffic> road_traffic() const {
    return take(wildfire_Exercise_road_traffic(&handle), wildfire_drop_RoadTrafficList);
  }

  std::vector<int64_t> trapped_at_junctions() const {
    return take(wildfire_Exercise_trapped_at_junctions(&handle), wildfire_drop_IntList);
  }

  std::vector<CrewStatus> crews() const {
    return take(wildfire_Exercise_crews(&handle), wildfire_drop_CrewStatusList);
  }

 private:
  template <typename Slice>
  static auto view(Slice slice) -> std::span<std::remove_pointer_t<decltype(slice.data)>> {
    return {slice.data, slice.size};
  }

  // Copies a list of plain values that the library made, and frees it.
  template <typename List>
  static auto take(List list, void (*drop)(List *)) -> std::vector<std::decay_t<decltype(*list.data)>> {
    std::unique_ptr<List, void (*)(List *)> owner(&list, drop);
    return {list.data, list.data + list.size};
  }

  static void check(const wildfire_NothingOrProblem &result) {
    if (result.kind == wildfire_NothingOrProblem_failed) throw Refused(result.failed);
  }

  wildfire_Exercise handle;
};

}  // namespace wildfire
