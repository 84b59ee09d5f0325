import server/scenarios { run_command }
import ./configuring { configure, spoil_config }
import ./scenes { with_runs }

fn bytes_in(text: Str) -> Int? { Capacity.read(text)?.bytes }

test bytes_in {
  "1024PiB"  => 0x1000_0000_0000_0000
  "1EiB"     => 0x1000_0000_0000_0000
  "1 eib"    => 0x1000_0000_0000_0000
  "0.5Ei"    => 0x0800_0000_0000_0000
  "0.1EiB"   => 0x0199_9999_9999_9999
  "1EB"      => 1_000_000_000_000_000_000
  "1.001EiB" => none
  "9000EiB"  => none
  "0EiB"     => none
  "EiB"      => none
  "1KEiB"    => none
  "1e"       => none
}

test "a mistake in the config is named" with scenarios {
  with_runs([], () => {
    (good, bad, message) = each(
      (`"quiet_seconds"`, `"pined": [], "quiet_seconds"`, "pined"),
      (`"quiet_seconds":0`, `"quiet_seconds":-1`, "quiet_seconds"),
      (`"quiet_seconds"`, `"tolerance_percent": 0, "quiet_seconds"`, "tolerance_percent"),
      (`"40960"`, `"lots"`, "must be a size"),
      (`"40960"`, `"0"`, "must be a size"),
      (`"name":"b"`, `"name":"a"`, "two volumes with one name"),
      ("/site/b", "b", "needs an absolute path"),
      ("/site/b", "/site/a/", "is the same folder as"),
    )
    configure([10, 20, 20])
    spoil_config(good, bad)
    result = run_command("plan site.json")
    expect result.exit_code == 2 and result.stderr.contains(message)
  })
}
