// A commitment's terms: its length, its allowed delay, its spacing and its writer.
import json { Json }
import time { Date, epoch_day }
import ./calendar { Issue }
import ./units { add_days, Title, Words }

// A number of issues or days.
pub type Span = Int where 0 <= it <= 1000

// The least distance from one run to the next. With `issues: 2`, there's an issue between them.
pub data Spacing { issues: Span = 0, days: Span = 0 }

pub spec fn Spacing.allows(self, last_run: Issue?, issue: Issue) -> Bool {
  last = last_run else return true
  issue.number >= last.number + @issues and epoch_day(issue.date) >= epoch_day(last.date) + @days
}

// The part of a commitment that editors can change. Nothing here moves a due point.
pub data Terms is Json {
  title: Title,
  words: Words,
  allowed_delay: Span = 0,  // in the cadence's own unit. A notice may wait until it expires.
  spacing: Spacing = Spacing {},
  writer: Text? = none,  // a member's id. With no writer, the editors already have the material.
  lead_days: Span = 0,   // how long before its issue the writer's material is needed
}

// The last day on which a writer can hand in material for this issue.
pub fn Terms.deadline_for(self, issue: Issue) -> Date { add_days(issue.date, -@lead_days) }
