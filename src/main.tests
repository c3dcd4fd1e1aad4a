// Starts the real server on a simulated network, disk and clock, for the tests in src/scenes/.
import gzip
import server/scenarios

pub fn with_server(scenario: fn()) { scenarios.run(main, scenario) }

pub fn with_saved_data(gzipped: [(Str, [u8])], autostart: Bool = true, scenario: fn()) {
  files = gzipped.map(
    ((name, packed)) => (
      "data/{name.trim_suffix(".gz")}",
      gzip.decompress(packed, max_output: 1 << 20),
    )
  )
  scenarios.run(main, autostart, files: files.map(file => (file.0[..], file.1[..])), scenario)
}
