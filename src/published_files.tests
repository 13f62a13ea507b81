// The running keeper's token files, when someone deletes, blocks or shares them.
import file_details
import io
import server/scenarios {
  Peers, becomes_true, main_host, move_clock, read_file, remove_file, run_command, set_peer,
  start_command, wait, write_file,
}
import ./commands { read_status }
import ./world { Issuer, are_files_in_order, is_fresh, names, start_keeper, stop, with_accounts }

with scenarios, Peers = Issuer {}

test "a deleted token file or folder is put back, without a renewal" {
  with_accounts(() => {
    _ = start_keeper()
    wait(1s)
    counts = copy Peers.counts
    before = names.map(name => read_file("k/tokens/{name}.json"))
    path: Path = each("k/tokens/inbox.json", "k/tokens")
    main_host().run_function(() => io.remove_tree(path) catch e { panic("{e}") })
    wait(15s)
    expect names.map(name => read_file("k/tokens/{name}.json")) == before and Peers.counts == counts
  })
}

test "a token's file that can't be written only holds up its own family" {
  with_accounts(() => {
    _ = start_keeper()
    remove_file("k/tokens/inbox.json")
    write_file("k/tokens/inbox.json/obstacle", "")
    move_clock(2h)
    wait(15s)
    expect is_fresh("mail") and is_fresh("docs") and not is_fresh("label")
    expect run_command("k status").stdout.count("its file can't be written") == 2

    main_host().run_function(() => io.remove_tree("k/tokens/inbox.json") catch e { panic("{e}") })
    expect becomes_true(2s, () => names.all(name => is_fresh(name)))
  })
}

const group = 77

fn share(name: Str) {
  file: Path = "k/tokens/{name}.json"
  main_host()
    .run_function(
      () => {
        file_details.chown(file, none, group)
        file_details.chmod(file, 0o640)
      } catch e {
        panic("{e}")
      }
    )
}

fn mode_and_group(name: Str) -> (Int, Int)? {
  main_host().run_function(() => {
    found = file_details.metadata("k/tokens/{name}.json", false) catch e { panic("{e}") }
    found.map(file => (file.mode, file.group))
  })
}

test "the descendants' files stay shared if the parent's is deleted or cut short" {
  with_accounts(() => {
    process = start_keeper()
    for name in ["mail", "inbox", "label"] { share(name) }
    stop(process)
    is_deleted = each(true, false)
    if is_deleted {
      remove_file("k/tokens/mail.json")
    } else {
      write_file("k/tokens/mail.json", (read_file("k/tokens/mail.json") else "").first_bytes(10))
    }

    if each(false, true) {
      set_peer("issuer", :status(429))
      for _ in 0..2 {
        waiting = start_command("k run")
        wait(20s)
        expect run_command("k get inbox --wait 1s").exit_code == 1
        if is_deleted { expect are_files_in_order() }
        stop(waiting)
      }

      set_peer("issuer", :ok)
    }

    _ = start_command("k run")
    expect becomes_true(5s, () => read_status().rows.count(row => row.state == "ok") == 4)
    expect mode_and_group("inbox") == (0o640, group) and mode_and_group("label") == (0o640, group)
    expect mode_and_group("mail")?.0 == if is_deleted { 0o600 } else { 0o640 }
  })
}
