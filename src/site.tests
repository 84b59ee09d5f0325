import system { FakeDisk }
import ./fixtures { at, config_with, link, make_site }

with Fs, Disk, FileInfo, FileControl = FakeDisk.new()

test "a volume may be named by way of a link" {
  make_site()
  link("a", "first")
  var config = config_with(10)
  config.volumes[0].path = at("first")
  expect open_to_read(config).volumes.map(root => copy root.real_path)
    == ["/site/a", "/site/b", "/site/c"]
}

test "folders that overlap are refused, however they're spelled" {
  make_site()
  link("b", "alias")
  io.make_folders(at("b/inner"))
  var config = config_with(10)
  config.volumes[0].path = at(each("b", "alias", "b/inner", "links", ""))
  expect open_to_read(config) fails Overlap { .. }
}

test "a volume that's missing is an error" {
  make_site()
  io.remove(at("c"))
  expect open_to_read(config_with(10)) fails io.Error { reason: :missing, .. }
}
