// What the worked cases share. A map that only one file starts from stays in that file.

import bitemporal { BitemporalMap, Period, Revision, Segment, Write }
import time { Date }
import ../test/texts { change_text, value_text }

pub type Salaries = BitemporalMap<Text, Int, Int, Int>

// Ann is hired in month 1. At moment 20, a raise is backdated to month 3.
pub fn with_backdated_raise() -> Salaries {
  var salaries = Salaries.new()
  salaries.set("Ann", 5000, Period.starting(1), recorded: 10)
  salaries.set("Ann", 5500, Period.starting(3), recorded: 20)
  salaries
}

pub fn january(day: Int) -> Date { Date { year: 2027, month: 1, day } }

pub fn write_text(write: Write<Int, Int, Int>) -> Text {
  "{value_text(write.value)}, {write.period} ({write.recorded})"
}

pub fn timeline_lines(timeline: [Segment<Int, Int, Int>]) -> List<Text> {
  timeline.map(segment => "{segment.value}, {segment.period} ({segment.recorded})")
}

pub fn report_lines(report: [Revision<Text, Int, Int, Int>]) -> List<Text> {
  report.map(entry => "{entry.key}, {change_text(entry)}")
}
