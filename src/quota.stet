// A run keeps everything for its replay, so its size is limited. The limits depend only on the
// input, so the same input is refused at the same point on any machine.

// What a run has room for, or what one command needs.
pub data Quota {
  subscribers: Int = 0,
  steps: Int = 0,  // one for a command, and one for each subscriber or topic that it involves
  bytes: Int = 0,  // of names and payloads
}

pub const per_run: Quota = Quota { subscribers: 1000, steps: 1_000_000, bytes: 256 << 20 }

pub fn Quota.covers(self, need: Quota) -> Bool {
  need.subscribers <= @subscribers and need.steps <= @steps and need.bytes <= @bytes
}

pub fn Quota.spend(edit self, need: Quota) {
  @subscribers -= need.subscribers
  @steps -= need.steps
  @bytes -= need.bytes
}
