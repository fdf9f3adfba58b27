// What an agent reports, and what becomes of each report.
import json { Json }

// A device's identity on its host, such as a serial number. A hub is a device too.
pub type Name = Text
  where 1 <= it.size <= 128 and it.bytes.all(byte => byte >= ' '),
    "must be 1 to 128 bytes, with no control characters"

pub type Port = Int where 1 <= it <= 255
pub type Generation = Int where it >= 0
pub type Sequence = Int where it >= 0

// Says that a device is a hub, whose ports are numbered from 1. A root hub is part of the host.
pub data Declaration is Json { hub: Name, ports: Port, is_root: Bool = false }

// Says that a hub has reset, and is now in this generation.
pub data Reset is Json { hub: Name, generation: Generation }

// Says what's now on a port. `parent_generation` is the hub's generation as the agent saw it.
pub data Notification is Json {
  hub: Name,
  port: Port,
  device: Name?,
  sequence: Sequence,
  parent_generation: Generation,
}

pub type Outcome =
  | applied
  | superseded  // It's a repeat, or later news has arrived already.
  | stale       // It's from an earlier generation, and was discarded.
  | no_such_port
  | own_parent  // It puts a hub on one of its own ports.

pub Outcome is Json

// ## Which messages put a notification out of date, for the proofs

pub spec fn Declaration.outdates(self, news: Notification) -> Bool {
  @hub == news.hub and @ports < news.port
}

pub spec fn Reset.outdates(self, news: Notification) -> Bool {
  @hub == news.hub and @generation > news.parent_generation
}

pub spec fn Notification.outdates(self, news: Notification) -> Bool {
  if @hub == news.hub and @parent_generation > news.parent_generation { return true }
  is_same_port =
    @hub == news.hub and @port == news.port and @parent_generation == news.parent_generation
  self != news and @sequence >= news.sequence and (is_same_port or @device == news.device)
}
