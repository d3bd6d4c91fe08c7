// Starts the real server on a simulated network, disk and clock, on 2027-03-01. The tests that call
// it are in scenes/, with a file for each subject.
import server/scenarios
import ./scenes/helpers/requests { token_of }

with scenarios

// EP, US and JP have tokens.
pub fn with_server(scene: fn()) { with_server_on([], scene) }

// `files` has the path and the bytes of each file that the disk starts with.
pub fn with_server_on(files: [(Str, [u8])], scene: fn()) {
  tokens = ["EP", "US", "JP"].map(code => "{code}:{token_of(code)}").join(",")
  scenarios.run(main, settings: ["OFFICE_TOKENS={tokens}"], files: files, scene)
}
