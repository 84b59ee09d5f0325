// The real main on a simulated machine, with names in the config that aren't runs' own.
import server/scenarios { run_command }
import ./configuring { Rules, configure }
import ./fixtures { add_folder, add_run, at, listing, on_disk }
import ./scenes { set_up_retirement, with_runs }

// The links x and y must stay apart, and lead to these folders.
fn set_up_partners(x: Str, y: Str, rules: Rules = Rules {}) {
  on_disk(() => {
    for (name, folder) in [("x", x), ("y", y)] {
      io.make_folders(at(folder))
      fixtures.link("/site/{folder}", "links/{name}")
    }
  })

  configure([10, 10, 10], Rules { ..rules, tolerance: 100, apart: [["x", "y"]] })
}

test "a run isn't moved to a partner whose folder has another name than its link" with scenarios {
  with_runs([], () => {
    set_up_retirement(Rules { apart: [["x", "y"]] })
    on_disk(() => {
      add_folder("b", "y.v2", 1)
      fixtures.link("/site/b/y.v2", "links/y")
    })

    expect run_command("apply site.json").exit_code == 0
    expect on_disk(listing) == "b/y.v2 c/scratch c/x"
  })
}

test "a run is moved away from a partner whose folder is renamed or nested" with scenarios {
  with_runs([], () => {
    (top, folder) = each(("a/y.v2", "a/y.v2"), ("a/2027", "a/2027/y"))
    set_up_partners("a/x", folder)
    for command in ["plan", "apply"] {
      result = run_command("{command} site.json")
      expect result.exit_code == 0
      expect result.stdout.contains("Plan: 1 move\n1.  x  4.1 kB  a -> b\n")
    }

    expect on_disk(listing) == "{top} b/x"
    expect on_disk(() => io.real_path(at("links/y"))) == "/site/{folder}"
  })
}

test "a pinned run beside a renamed partner is reported" with scenarios {
  with_runs([], () => {
    set_up_partners("a/x", "a/y.v2", Rules { pinned: ["x"] })
    result = run_command(each("plan site.json", "apply site.json"))
    expect result.exit_code == 1 and on_disk(listing) == "a/x a/y.v2"
    expect result.stdout.contains(
      "Not reached: x shares a with a run that it must stay apart from: it's pinned"
    )
  })
}

test "two nested partners are reported if they share a volume" with scenarios {
  with_runs([], () => {
    (y, exit_code) = each(("a/2027/y", 1), ("b/2027/y", 0))
    set_up_partners("a/2027/x", y)
    result = run_command(each("plan site.json", "apply site.json"))
    expect result.exit_code == exit_code and result.stdout.contains("No moves to make.")
    expect result.stdout.contains("Not reached: x shares a with") == (exit_code == 1)
  })
}

test "two names for one run aren't in conflict" with scenarios {
  with_runs([], () => {
    on_disk(() => {
      add_run("a", "x", 2)
      fixtures.link("x", "links/latest")
    })

    configure([10, 10, 10], Rules { tolerance: 100, apart: [["x", "latest"]] })
    expect run_command("apply site.json").exit_code == 0 and on_disk(listing) == "a/x"
  })
}

test "a run that's pinned by a second link's name stays" with scenarios {
  with_runs([], () => {
    set_up_retirement(Rules { pinned: ["latest"] })
    on_disk(() => fixtures.link("x", "links/latest"))
    expect run_command("apply site.json").exit_code == 1
    expect on_disk(listing) == "a/x c/scratch"
  })
}
