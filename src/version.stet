// How far an agent has got, and which of its steps are news.
//
// Any later version replaces an earlier one at the collector. But only news is sent to the agent's
// neighbors, and only news counts as progress. Settling a call may teach an agent nothing else.
// That isn't news, though the collector needs it, to tell whether a dead callee is still needed.

// Neither part ever falls, even in a crash, so one agent's versions are in order of time.
pub data Version {
  learned: Int,  // Grows whenever the agent's knowledge does. A neighbor's receipt confirms this.
  settled: Int,  // How many of its calls the agent has settled.
}

Version is Ordered

pub fn Version.is_news_since(self, earlier: Version) -> Bool { @learned > earlier.learned }
