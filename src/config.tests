fn bytes_in(text: Str) -> Int? { Capacity.read(text)?.bytes }

test bytes_in {
  "1024PiB"  => 0x1000_0000_0000_0000
  "1EiB"     => 0x1000_0000_0000_0000
  "1 eib"    => 0x1000_0000_0000_0000
  "0.5Ei"    => 0x0800_0000_0000_0000
  "0.1EiB"   => 0x0199_9999_9999_9999
  "1EB"      => 1_000_000_000_000_000_000
  "1.001EiB" => none
  "9000EiB"  => none
  "0EiB"     => none
  "EiB"      => none
  "1KEiB"    => none
  "1e"       => none
}
