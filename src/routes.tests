import system { FakeDisk }
import ./fixtures { at, config_with, link, make_site }

with Fs, Disk, FileInfo, FileControl = FakeDisk.new()

fn sample() -> Site {
  make_site()
  io.make_folders(at("b/x/out"))
  link("b", "second")
  link("/site/b/x", "links/x")
  site.open_to_read(config_with(10))
}

test "a link to a run is known however it's spelled" {
  target = each("/site/b/x", "../b/x/", "/site/second/x", "/site/a/../b/./x", "//site/b/x/out/..")
  spot = Spot { volume: 1, name: "x" }
  expect follow(sample(), "/site/links", target) == Route { passes: [spot], end: spot }
}

test "a link into a run depends on it, unless it goes by the public link" {
  opened = sample()
  expect follow(opened, "/site/a/y", "../../second/x/out")
    == Route { passes: [Spot { volume: 1, name: "x" }] }
  expect follow(opened, "/site/a/y", "/site/links/x/out") == Route {}
  expect follow(opened, "/site/links", "x").passes.is_empty()
}

test "only a link with the run's own name is its public link" {
  opened = sample()
  link("x", "links/latest")
  link("loop", "links/loop")
  link("/nowhere/y", "links/y")
  expect public_copy(opened, "x") == 1
  expect public_copy(opened, each("latest", "loop", "y", "missing")) is none
}
