// Restarts of many routers that were proposed together. Each is a Change, which names its rollout.
import ./rooftops { Label }

pub type WaveSize = Int where 1 <= it <= 50

pub data Rollout {
  reason: Label,
  proposer_id: Text,
  wave_size: WaveSize,
  is_canceled: Bool = false,
  halted_by: List<Text> = [],  // the routers that it has lost since it was last resumed
  review_at: Moment?,          // It's none once no restart is open or watched.
}

pub fn Rollout.is_halted(self) -> Bool { not @halted_by.is_empty() }

pub type Status = running | halted | finished | canceled

pub fn Rollout.status(self, has_open_restart: Bool) -> Status {
  if @is_canceled { return :canceled }
  if not has_open_restart { return :finished }
  if @is_halted() { :halted } else { :running }
}

pub fn Status.is_open(self) -> Bool { self is :running | :halted }
