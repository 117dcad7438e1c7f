// Runs a Kahn process network: stages on threads of their own, which block on small channels. Each
// channel has one writer, and one or more readers.
//
// A monitor follows each chain of blocked stages. If full channels cause a circular wait, it
// enlarges the one with the fewest bytes, of those that the memory cap lets grow. If a circle has
// only readers, it reports a deadlock.

pub module

part src/network
part src/buffers
part src/monitor
part src/monitor_rules
part src/stage
part src/run
part src/outcome
part src/sizes

import cores
import tasks { Notify }
import ./src/backlog { Backlog }
import ./src/ledger { Answer, Ledger, Wait }
import ./src/links { Link, bytes_left, total_bytes }
import ./src/tallies { Tallies, Tally, tallies_by_stage }
import ./src/trouble { name_circle }

pub type Positive = links.Positive
pub type Stopped = ledger.Stopped
pub type Trouble = trouble.Trouble
pub type Blocked = trouble.Blocked
pub type Action = links.Action
