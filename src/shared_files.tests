// Token files that the operator has shared with a group.
import file_details
import server/scenarios {
  Peers, becomes_true, main_host, read_file, remove_file, run_command, set_peer, start_command,
  wait, write_file,
}
import ./commands { read_status }
import ./world { Issuer, are_files_in_order, start_keeper, stop, with_accounts }

with scenarios, Peers = Issuer {}

const group = 77

fn share(name: Str) {
  file: Path = "k/tokens/{name}.json"
  main_host()
    .run_function(
      () => {
        file_details.chown(file, none, group)
        file_details.chmod(file, 0o640)
      } catch e {
        panic("{e}")
      }
    )
}

fn mode_and_group(name: Str) -> (Int, Int)? {
  main_host().run_function(() => {
    found = file_details.metadata("k/tokens/{name}.json", false) catch e { panic("{e}") }
    found.map(file => (file.mode, file.group))
  })
}

test "the descendants' files stay shared if the parent's is deleted or cut short" {
  with_accounts(() => {
    process = start_keeper()
    for name in ["mail", "inbox", "label"] { share(name) }
    stop(process)
    is_deleted = each(true, false)
    if is_deleted {
      remove_file("k/tokens/mail.json")
    } else {
      write_file("k/tokens/mail.json", (read_file("k/tokens/mail.json") else "").first_bytes(10))
    }

    if each(false, true) {
      set_peer("issuer", :status(429))
      for _ in 0..2 {
        waiting = start_command("k run")
        wait(20s)
        expect run_command("k get inbox --wait 1s").exit_code == 1
        if is_deleted { expect are_files_in_order() }
        stop(waiting)
      }

      set_peer("issuer", :ok)
    }

    _ = start_command("k run")
    expect becomes_true(5s, () => read_status().rows.count(row => row.state == "ok") == 4)
    expect mode_and_group("inbox") == (0o640, group) and mode_and_group("label") == (0o640, group)
    expect mode_and_group("mail")?.0 == if is_deleted { 0o600 } else { 0o640 }
  })
}
