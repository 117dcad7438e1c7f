// Runs a Kahn process network: stages on threads of their own, which block on small channels.
//
// A monitor follows each chain of blocked stages. If full channels cause a circular wait, it
// enlarges the smallest of them, and if a circle has only readers, it reports a deadlock.

pub module

part src/network, src/buffers

import tasks { Notify }
import ./src/links { Link, bytes_left }
import ./src/ring { Ring }

pub type Positive = links.Positive
