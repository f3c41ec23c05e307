// The fullest accounts that there can be, for tests. Recording a century step by step would be too
// slow, and only this module can set an account's fields.

const century_joules = max_watts * max_seconds

pub fn century_of_storms() -> Account {
  Account { wake_loss_to: [0], non_wake_losses: NonWakeLosses { storm: century_joules } }
}

pub fn century_of_wake_gain() -> Account {
  Account { produced: century_joules, wake_loss: -century_joules, wake_loss_to: [-century_joules] }
}
