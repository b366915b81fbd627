// File change notifications for a simulated kernel.

pub module

import ./kernel/records

pub type BadRecord = records.BadRecord
pub type Event = records.Event
pub type Events = records.Events
pub type Kind = records.Kind
pub type WatchId = records.WatchId
