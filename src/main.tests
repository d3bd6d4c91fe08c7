// Starts the real server on a simulated network, disk and clock, on 2027-03-01. The tests that call
// it are in scenes/, with a file for each subject.
import server/scenarios { main_host, run_command, start }
import ./scenes/helpers/requests { token_of }

with scenarios

// EP, US and JP have tokens.
pub fn with_server(scene: fn()) { with_server_on([], scene) }

// `files` has the path and the bytes of each file that the disk starts with.
pub fn with_server_on(files: [(Str, [u8])], scene: fn()) {
  tokens = ["EP", "US", "JP"].map(code => "{code}:{token_of(code)}").join(",")
  scenarios.run(main, settings: ["OFFICE_TOKENS={tokens}"], files: files, scene)
}

fn has_folder(path: Str) -> Bool {
  var is_there = false
  main_host().edit_disk(disk => is_there = disk.is_folder(path))
  is_there
}

test "an office's code that isn't two letters stops the server before it makes its data folder" {
  // The scene makes the usual folder itself, so this names another.
  scenarios.run(main, autostart: false, settings: ["DATA=new"], () => {
    result = run_command("OFFICE_TOKENS=EPO:a-long-secret-for-ep")
    expect result.exit_code == 2 and result.stderr.contains("OFFICE_TOKENS")
    expect not has_folder("new")

    start(["OFFICE_TOKENS=EP:a-long-secret-for-ep"])
    expect has_folder("new")
  })
}
