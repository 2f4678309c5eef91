// What a graph remembers in order to keep its searches for keepers short: when regions started to
// wait, which anchors are new, and how long searches have taken. None of it decides whether a
// region is freed, so no claim mentions it.

import random

// A search of up to this many steps isn't worth avoiding.
const cheap_search = 64

// For each step of a survey, searches take this many before there's another.
const survey_interval = 16

pub type Hints {
  // Numbers the closes that have made regions wait. It may wrap around.
  latest_close: u32 = 0,
  // What `latest_close` was when the last search ended, and when each region started to wait.
  last_close_searched: u32 = 0,
  closed_by: List<u32> = [],
  // The region that last gained an anchor while it had a keeper.
  pub readonly newest_anchor: u32 = 0,
  // What `survey_count` was when each region started to wait, or last went from having no anchor to
  // having one. This only has the regions that there were at the last survey.
  steady_since: List<Size> = [],
  survey_count: Size = 0,
  // About how many borders the current search has gone over.
  steps: Size = 0,
  // The steps of all the searches that a survey might have shortened, and how many call for one.
  pub readonly charged_steps: Size = 0,
  next_survey_at: Size = 0,
}

pub fn Hints.new() -> Hints { Hints {} }

// Regions are numbered from 0.
pub inline fn Hints.add_region(edit self) { @closed_by.push(0) }

pub inline fn Hints.start_close(edit self) { @latest_close +%= 1 }

pub inline fn Hints.note_waiting(edit self, region: u32) {
  @closed_by[region] = @latest_close
  @restart_steadiness(region)
}

pub inline fn Hints.was_just_closed(self, region: u32) -> Bool {
  @closed_by[region] == @latest_close
}

pub inline fn Hints.was_closed_since_last_search(self, region: u32) -> Bool {
  @latest_close -% @closed_by[region] < @latest_close -% @last_close_searched
}

pub inline fn Hints.note_anchor(edit self, region: u32, is_first: Bool) {
  @newest_anchor = region
  if is_first { @restart_steadiness(region) }
}

inline fn Hints.restart_steadiness(edit self, region: u32) {
  if region < @steady_since.size { @steady_since[region] = @survey_count }
}

// Returns the anchored region that has stayed so for longest. Call this just after `note_survey`.
// Ties are broken by a hash, since a program may well move its variables in the order that it made
// them.
pub fn Hints.steadiest(self, anchored: [u32]) -> u32? {
  try anchored.min_by(region => {
    (@steady_since[region], region == @newest_anchor, region *% 0x9e37_79b9)
  })
}

pub inline fn Hints.start_search(edit self) { @steps = 0 }

pub inline fn Hints.add_steps(edit self, steps: Size) { @steps += steps }

pub inline fn Hints.end_search(edit self) { @last_close_searched = @latest_close }

pub inline fn Hints.is_search_long(self) -> Bool { @steps > cheap_search }

// Counts the current search toward the next survey.
pub fn Hints.charge_search(edit self) { @charged_steps += @steps }

pub fn Hints.is_survey_due(self) -> Bool { @charged_steps >= @next_survey_at }

// Picks one of some regions. The lot changes with each search that's charged.
pub fn Hints.draw(self, regions: [u32]) -> u32 {
  regions[random.new(@charged_steps).below(regions.size)]
}

pub fn Hints.put_off_survey(edit self) { @next_survey_at = 2 * @charged_steps }

pub fn Hints.note_survey(edit self, steps: Size) {
  @steady_since.grow_to(@closed_by.size, @survey_count)
  @survey_count += 1
  @next_survey_at = @charged_steps + survey_interval * steps
}
