// The library for C++17. This adds ownership and exceptions to bustiming.h, which is generated, and
// has the comments on each type and call. Use a Reader from one thread at a time.
#pragma once

#include <cstdint>
#include <stdexcept>
#include <string>

// Without this, g++ warns about every class that holds one of the library's structs.
#ifndef STET_HIDES_NOTHING
#define STET_HIDES_NOTHING
#endif
#include "bustiming.h"

namespace bustiming {

using Episode = bustiming_Episode;
using Frame = bustiming_Frame;
using Id = bustiming_Id;
using Settings = bustiming_Settings;

// A list that the library made. It may outlive the reader.
template <typename Raw, void (*drop)(Raw *)>
class List {
 public:
  explicit List(Raw raw) : raw_(raw) {}
  List(const List &) = delete;
  List &operator=(const List &) = delete;
  ~List() { drop(&raw_); }

  size_t size() const { return raw_.size; }
  const auto *begin() const { return raw_.data; }
  const auto *end() const { return raw_.data + raw_.size; }
  const auto &operator[](size_t index) const { return raw_.data[index]; }

 private:
  Raw raw_;
};

using Episodes = List<bustiming_EpisodeList, bustiming_drop_EpisodeList>;
using Summaries = List<bustiming_SummaryList, bustiming_drop_SummaryList>;
using Stretches = List<bustiming_StretchList, bustiming_drop_StretchList>;

// The reader didn't accept a call. It's unchanged, and can still be used.
class Refused : public std::runtime_error {
 public:
  explicit Refused(bustiming_Refusal why) : std::runtime_error(explain(why)), reason(why) {}
  bustiming_Refusal reason;

 private:
  static std::string explain(bustiming_Refusal why) {
    List<bustiming_Text, bustiming_drop_Text> text(bustiming_Refusal_explain(why));
    return {text.begin(), text.end()};
  }
};

// Throws std::invalid_argument if the rate is out of range.
inline Settings default_settings(int64_t bit_rate) {
  Settings settings;
  if (bustiming_try_default_settings(nullptr, bit_rate, &settings) != bustiming_RETURNED) {
    throw std::invalid_argument(bustiming_stopped());
  }
  return settings;
}

class Reader {
 public:
  // Throws std::invalid_argument if a setting is out of range.
  explicit Reader(const Settings &settings) {
    if (bustiming_try_Reader_new(nullptr, &settings, &raw_) != bustiming_RETURNED) {
      throw std::invalid_argument(bustiming_stopped());
    }
  }
  Reader(const Reader &) = delete;
  Reader &operator=(const Reader &) = delete;
  ~Reader() { bustiming_drop_Reader(&raw_); }

  // A declaration replaces the message's last one, at any point in the run. Times are in nanoseconds.
  void declare_cyclic(Id id, int64_t cycle_time, int64_t timeout, int64_t expected_from) {
    bustiming_Declaration declaration{};
    declaration.kind = bustiming_Declaration_cyclic;
    declaration.cyclic = {cycle_time, timeout, expected_from};
    check(bustiming_Reader_declare(&raw_, &id, &declaration));
  }

  void declare_event_driven(Id id) {
    bustiming_Declaration declaration{};
    declaration.kind = bustiming_Declaration_event_driven;
    check(bustiming_Reader_declare(&raw_, &id, &declaration));
  }

  // Throws std::invalid_argument if the format is unknown, since the library would abort.
  void push(const Frame &frame) {
    if (frame.format > bustiming_Format_fd_switched) throw std::invalid_argument("the frame's format is unknown");
    check(bustiming_Reader_push(&raw_, &frame));
  }

  // Says that every frame up to `time` has been pushed.
  void advance(int64_t time) { check(bustiming_Reader_advance(&raw_, time)); }

  void finish(int64_t time) { check(bustiming_Reader_finish(&raw_, time)); }

  Episodes take_episodes() { return Episodes(bustiming_Reader_take_episodes(&raw_)); }
  Summaries summaries() const { return Summaries(bustiming_Reader_summaries(&raw_)); }
  Stretches stretches(int64_t from, int64_t to) const {
    return Stretches(bustiming_Reader_stretches(&raw_, from, to));
  }

 private:
  static void check(bustiming_NothingOrRefusal result) {
    if (result.kind == bustiming_NothingOrRefusal_failed) throw Refused(result.failed);
  }

  bustiming_Reader raw_;
};

}  // namespace bustiming
