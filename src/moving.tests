import file_details
import system { FakeDisk }
import ./fixtures { add_run, at, block, config_with, is_whole, link, listing, make_site }
import ./records { Trouble }
import ./site { record_name }
import ./tidying

with Fs, Disk, FileInfo, FileControl = FakeDisk.new()

fn reopen() -> Site { site.open_to_edit(config_with(10)) }

// Run x is on volume a.
fn sample() -> Site {
  make_site()
  Fs.mount("/site/b")
  add_run("a", "x", 3)
  reopen()
}

const a_to_b = Intent { run: "x", from: 0, to: 1 }

fn move_x(opened: Site, blocks: Int = 3) {
  switch_x(opened, copy_x(opened, () => {}, blocks))
}

fn move_x_with(opened: Site, pause: fn() fails io.Error) { switch_x(opened, copy_x(opened, pause)) }

fn copy_x(opened: Site, pause: fn() fails io.Error, blocks: Int = 3) -> VerifiedCopy {
  var budget = Budget(opened.config)
  copy_run(opened, a_to_b, ByteCount(blocks * block), () => pause(), edit budget)
}

fn switch_x(opened: Site, verified: VerifiedCopy) {
  var finished: Intent? = none
  switch_over(opened, verified, edit finished)
  expect finished == a_to_b
}

// Returns the move that tidying finished.
fn tidy_up(opened: Site) -> Intent? {
  var finished: Intent? = none
  tidying.tidy(opened, edit finished)
  finished
}

test "a move leaves one copy, and the link leads to it" {
  opened = sample()
  file_details.chmod(at("a/x"), each(0o755, 0o555))
  move_x(opened)
  expect listing() == "b/x" and is_whole("x", 3)
  expect file_details.link_target(at("links/x")) == "/site/b/x".bytes
}

test "a power cut at any point leaves the link whole, and tidying leaves one copy" {
  opened = sample()
  changes = each(0..60)
  Disk.power_loss_after = changes
  is_finished = {
    move_x(opened)
    true
  } catch _ {
    false
  }

  if changes == 59 { expect is_finished }  // So no point was left out.

  Disk.restart(each(0..6))
  expect is_whole("x", 3)
  _ = tidy_up(reopen())
  expect is_whole("x", 3) and (listing() == "b/x" or (listing() == "a/x" and not is_finished))
}

test "a run isn't moved while it's open for writing" {
  opened = sample()
  _writer = io.open_to_write(at("a/x/data"))
  expect move_x(opened) fails InUse.changed
  expect listing() == "a/x"
}

test "a run isn't copied while its top folder is locked" {
  opened = sample()
  _lock = io.Folder.open_to_edit(at("links/x")).lock(shared: each(false, true))
  expect move_x(opened) fails InUse.locked
  expect listing() == "a/x"
}

test "a lock below the top folder means nothing" {
  opened = sample()
  io.make_folders(at("a/x/out"))
  _lock = io.Folder.open_to_edit(at("a/x/out")).lock()
  move_x(opened, blocks: 4)
  expect listing() == "b/x"
}

test "a run moves if its disk has no locks" {
  opened = sample()
  Fs.has_flock = false
  move_x(opened)
  expect listing() == "b/x"
}

test "a run that has outgrown its room isn't copied" {
  opened = sample()
  io.save(at("a/x/more"), "output")
  expect move_x(opened) fails InUse.changed
  expect listing() == "a/x"
}

test "a run that changes while it's copied isn't moved" {
  opened = sample()
  is_removal = each(false, true)
  change = each(0..2)
  var pauses = 0
  expect move_x_with(opened, () => {
    if pauses == change {
      if is_removal { io.remove(at("a/x/data")) } else { io.save(at("a/x/new"), "") }
    }

    pauses += 1
  }) fails InUse.changed

  expect tidy_up(opened) is none
  expect listing() == "a/x"
}

test "a link that someone has repointed is left alone, and so are both copies" {
  opened = sample()
  verified = copy_x(opened, () => {})
  io.remove(at("links/x"))
  link("/archive/x", "links/x")
  expect switch_x(opened, verified) fails InUse.changed
  expect tidy_up(opened) fails Trouble.two_copies(_)
  expect listing() == "a/x b/x" and file_details.link_target(at("links/x")) == "/archive/x".bytes
}

// The state after a crash that came just after the link was switched.
fn switched() -> Site {
  opened = sample()
  fixtures.add_folder("b", "x", 3)
  var replicas = List<Replica>()
  for id, volume in ["a", "b"] {
    tree = trees.scan(opened.volumes[id].folder, "x") else panic("it was just made")
    replicas.push(Replica { volume, fingerprint: tree.fingerprint() })
  }

  record = Record { run: "x", original: replicas[0], duplicate: replicas[1] }
  save_record(opened.links.folder, record)
  switch_link(opened, a_to_b)
  opened
}

fn hide_original() { io.rename_new(at("a/x"), at("a/{outgoing}")) }

test "after a crash, an old copy that has new output is kept" {
  opened = switched()
  io.save(at("a/x/late"), "output")
  expect tidy_up(opened) fails Trouble.two_copies(_)
  expect listing() == "a/x b/x"
}

test "after a crash, an old copy that's locked is kept, even if it had been hidden" {
  opened = switched()
  _lock = io.Folder.open_to_edit(at("a/x")).lock(shared: each(false, true))
  if each(false, true) { hide_original() }
  expect tidy_up(opened) fails Trouble.two_copies(_)
  expect listing() == "a/x b/x"
}

test "after a crash, the old copy is kept if the new one is gone" {
  opened = switched()
  io.remove_tree(at("b/x"))
  expect tidy_up(opened) fails Trouble.two_copies(_)
  expect listing() == "a/x"
}

test "nothing is removed on the word of a record that can't be used" {
  _ = switched()
  var config = config_with(10)
  config.volumes[0].name = "renamed"
  expect tidy_up(site.open_to_edit(config)) fails Trouble.unknown_volume("a")
  io.save(at("links/{record_name}"), "\{")
  expect tidy_up(reopen()) fails Trouble.bad_record(_)
  expect listing() == "a/x b/x links/{record_name}"
}

test "a record that names one volume twice doesn't make the only copy a spare" {
  opened = sample()
  tree = trees.scan(opened.volumes[0].folder, "x") else panic("it was just made")
  only = Replica { volume: "a", fingerprint: tree.fingerprint() }
  save_record(opened.links.folder, Record { run: "x", original: only, duplicate: only })
  expect tidy_up(opened) fails Trouble.bad_record(_)
  expect is_whole("x", 3)
}

test "after a crash, a hidden copy is judged again before it's removed" {
  opened = switched()
  hide_original()
  if each(false, true) {
    io.save(at("a/{outgoing}/late"), "output")
    expect tidy_up(opened) fails Trouble.two_copies(_)
    expect listing() == "a/x b/x" and io.exists(at("a/x/late"))
  } else {
    expect tidy_up(opened) == a_to_b and listing() == "b/x"
  }
}

test "a copy that the disk has damaged isn't published" {
  opened = sample()
  io.save(at("a/x/last"), "")

  // This comes before the copy is given its times, so only its bytes show the damage.
  var pauses = 0
  expect move_x_with(opened, () => {
    if pauses == 2 { io.open_to_write(at("b/{incoming}/data")).write_at(9, "?") }
    pauses += 1
  }) fails copying.Mismatch { .. }

  expect tidy_up(opened) is none
  expect listing() == "a/x" and is_whole("x", 3)
}
