// Which channel grows, when a circle's full channels have items of different sizes.
//
//     sensor ── spectra ──▶ reduce ── peaks ──▶ report
//        └───────────────── counts ──────────────▲
//
// Report wants the count first, but the sensor sends it last. So `spectra` and `peaks` have to hold
// all the items between them, except for the one that reduce has.
import kahn { Buffers, Network, Positive }
import ./helpers { ReportList, Reports }

type Role = sensor | reduce | report

data Start { item_bytes: Positive, size: Positive }

data Line {
  count: Size,
  spectra: Start,
  peaks: Start,
  memory_cap: Size = 1_048_576,
  declares_peaks_first: Bool = false,
}

// The two channels' final sizes, and what was reported.
data End { spectra: Positive, peaks: Positive, reports: List<Text> = [] }

// This also checks that `counts` stays at 1, and that every peak arrives unless there's trouble.
fn Line.run(self, saved: kahn.Sizes = Map()) -> End {
  var network = Network.new(Role.all, @memory_cap)
  (spectra, peaks) = if @declares_peaks_first {
    first = @connect_peaks(edit network)
    (@connect_spectra(edit network), first)
  } else {
    (@connect_spectra(edit network), @connect_peaks(edit network))
  }

  counts = network.connect<Int>("counts", :sensor, :report, item_bytes: 8, size: 1)
  network.start_with(saved)

  with Reports = ReportList {}, Buffers = network.buffers<Int>() {
    outcome = network.run(
      trouble => Reports.add(trouble),
      (role, edit stage) => match role {
        :sensor => {
          stage.write_all(spectra, List.filled_by(@count, n => n))
          stage.write(counts, @count)
        }
        :reduce => while stage.read(spectra) is some(spectrum) { stage.write(peaks, -spectrum) }
        :report => {
          count = stage.read(counts) else panic("the sensor sends a count")
          expect stage.read_many(peaks, count) == List.filled_by(@count, n => -n)
        }
      },
    )

    reports = Reports.all()
    if reports.is_empty() { expect outcome.result(:report) succeeds }
    expect outcome.sizes["counts"] == 1
    End { spectra: outcome.sizes["spectra"], peaks: outcome.sizes["peaks"], reports }
  }
}

fn Line.connect_spectra(self, edit network: Network<Role>) -> kahn.Channel<Int> {
  network.connect<Int>("spectra", :sensor, :reduce, @spectra.item_bytes, @spectra.size)
}

fn Line.connect_peaks(self, edit network: Network<Role>) -> kahn.Channel<Int> {
  network.connect<Int>("peaks", :reduce, :report, @peaks.item_bytes, @peaks.size)
}

const spectra_cant_grow = "the memory cap keeps spectra from growing: "
  + "sensor is writing spectra, reduce is writing peaks, report is reading counts"

test "large items wait as the small ones that they become, and a rerun grows nothing" {
  line = Line {
    count: 1000,
    spectra: Start { item_bytes: 8192, size: 1 },
    peaks: Start { item_bytes: 8, size: 1 },
    memory_cap: each(1_048_576, 16_184),
  }

  expect line.run() == End { spectra: 1, peaks: 998 }
  expect line.run(kahn.current_sizes()) == End { spectra: 1, peaks: 998 }
}

test "small items wait before they become large ones" {
  line = Line {
    count: 1000,
    spectra: Start { item_bytes: 8, size: 1 },
    peaks: Start { item_bytes: 8192, size: 1 },
  }

  expect line.run() == End { spectra: 998, peaks: 1 }
}

test "of two channels with equal bytes, the one that was declared first grows" {
  line = Line {
    count: 5,
    spectra: Start { item_bytes: 16, size: 1 },
    peaks: Start { item_bytes: 8, size: 2 },
  }

  swapped = Line { ..line, declares_peaks_first: true }
  expect simulate(() => line.run()) == End { spectra: 2, peaks: 2 }
  expect simulate(() => swapped.run()) == End { spectra: 1, peaks: 3 }
}

// `spectra` has the larger items, but the fewer bytes. The three channels start with 2,608.
fn lopsided(count: Size, memory_cap: Size) -> Line {
  Line {
    count,
    spectra: Start { item_bytes: 1000, size: 1 },
    peaks: Start { item_bytes: 8, size: 200 },
    memory_cap,
  }
}

test "the channel with the fewest bytes grows, even if its items are the largest" {
  expect simulate(() => lopsided(203, 3608).run()) == End { spectra: 2, peaks: 200 }
}

test "a larger channel grows if the cap has no room for the smallest one's item" {
  expect simulate(() => lopsided(203, 2616).run()) == End { spectra: 1, peaks: 201 }
}

test "a circle is out of memory if it's a byte short of its smallest item" {
  expect simulate(() => lopsided(203, 2615).run())
    == End { spectra: 1, peaks: 200, reports: [spectra_cant_grow] }
}

test "a circle uses what room there is before it's out of memory" {
  expect simulate(() => lopsided(204, 2616).run())
    == End { spectra: 1, peaks: 201, reports: [spectra_cant_grow] }
}

test "a report names the full channel with the fewest bytes, and not the fewest items" {
  line = Line {
    count: 5,
    spectra: Start { item_bytes: 8, size: 2 },
    peaks: Start { item_bytes: 1000, size: 1 },
    memory_cap: 1024,
  }

  expect simulate(() => line.run()) == End { spectra: 2, peaks: 1, reports: [spectra_cant_grow] }
}
