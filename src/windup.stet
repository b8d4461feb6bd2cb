// What the session and the task that passes signals along tell each other about the run's end.
import ./orphans { Bystanders }

pub shared port Windup = Progress { cancel, is_canceled, bystanders, set_stopping, is_stopping }

// A run is canceled once TERM, INT, HUP or QUIT is passed along, though the command may go on.
pub data Progress { at_latest_cancel: Bystanders? = none, is_stop_under_way: Bool = false }

fn Progress.cancel(edit self, take bystanders: Bystanders) { @at_latest_cancel = bystanders }
fn Progress.is_canceled(self) -> Bool { @at_latest_cancel is not none }
fn Progress.bystanders(self) -> Bystanders? { @at_latest_cancel }
fn Progress.set_stopping(edit self, is_under_way: Bool) { @is_stop_under_way = is_under_way }
fn Progress.is_stopping(self) -> Bool { @is_stop_under_way }
