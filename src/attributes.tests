// The real main on a simulated machine, with a disk that refuses an attribute.
import server/scenarios { main_host, run_command }
import ./fixtures { at, is_whole, listing, on_disk }
import ./scenes { set_up_retirement, with_runs }

test "an attribute that's refused for any reason stops the work, if the disk shows room"
    with scenarios {
  with_runs([], () => {
    set_up_retirement()
    path = each("x", "x/data", "x/out")
    on_disk(() => {
      io.make_folders(at("a/x/out"))
      set(io.Folder.open_to_edit(at("a")), path, "user.history", "long")
    })

    FileControl.set_attribute.answer_next(:failed(each(:full, :too_large, :unsupported, :denied)))
    result = run_command("apply site.json")
    expect result.exit_code == 3 and result.stderr.contains(`"/site/a/` + path + `"`)
    expect on_disk(listing) == "a/x c/scratch" and on_disk(() => is_whole("x", 4))
  })
}

test "an attribute that finds the disk really full sends the run elsewhere" with scenarios {
  with_runs([], () => {
    set_up_retirement()
    on_disk(() => set(io.Folder.open_to_edit(at("a")), "x", "user.history", "long"))
    main_host().edit_disk(disk => disk.free_bytes = 4 * fixtures.block)
    FileControl.set_attribute.answer_next(:failed(:full))
    result = run_command("apply site.json")
    expect result.exit_code == 0 and result.stdout.contains("x can't go to b: its disk filled up")
  })
}
