import file_details
import system { FakeDisk }
import ./helpers { access, account }

with Fs, Disk, FileInfo, FileControl = FakeDisk.new()

fn open_family() -> TokenFiles {
  io.make_folders("tokens")
  TokenFiles.open("tokens", [
    account("a", :reusable),
    account("b", :child(0)),
    account("c", :child(1)),
  ])
}

fn ending_at(expiries: [Int]) -> Tokens {
  Tokens.new([none, 0, 1], expiries.map(expiry => some(access("t", 0, expiry))))
}

// Unlike those, these were obtained after the time that a void token ends.
fn recent_tokens() -> Tokens { Tokens.new([none, 0, 1], List.filled(3, access("t", 1, 50))) }

fn is_disk_in_order() -> Bool {
  expiries = ["a", "b", "c"].map(name => {
    saved = Fs.files.get("tokens/{name}.json") else return Moment.epoch()
    (json.try_decode<Access>(saved.utf8_lossy()) else panic("a file isn't whole")).expires_at
  })

  expiries[0] >= expiries[1] >= expiries[2]
}

test "a file has the token and its times, and the next run finds it" {
  var files = open_family()
  files.publish(ending_at([60, 60, 30]), 0s)
  expect io.read_text("tokens/c.json")
    == `{"access_token":"t","obtained_at":"1970-01-01T00:00:00.000Z",`
      + `"expires_at":"1970-01-01T00:00:30.000Z"}`
      + "\n"
  expect open_family().contents == ending_at([60, 60, 30]).held
}

test "one call publishes any change" (changes: List<[u8; 3]>) {
  var files = open_family()
  for change in changes.first_items(5) {
    wanted = ending_at(change.map(expiry => Int(expiry)))
    always(is_disk_in_order, () => files.publish(wanted, 0s))
    expect files.problems.is_empty() and open_family().contents == wanted.held
  }
}

test "a child's file shows that it has expired if its parent's is lost" {
  var earlier = open_family()
  earlier.publish(recent_tokens(), 0s)
  io.save("tokens/b.json", "damaged")

  var files = open_family()
  files.publish(Tokens.new([none, 0, 1], files.contents), 0s)
  Disk.restart(0)
  expect files.problems.is_empty() and open_family().contents == [access("t", 1, 50), none, none]
  expect json.decode<Access>(io.read_text("tokens/c.json")) == access("t", 1, 0)
}

test "a file that can't be read isn't taken to be missing, since its expiry is unknown" {
  io.make_folders("tokens/b.json")
  expect open_family() fails io.Error { reason: :is_folder, .. }
}

test "a power cut can't undo what a run has found, even if the last run was killed in mid-save" {
  var earlier = open_family()
  earlier.publish(ending_at([60, 60, 30]), 0s)
  io.save("tokens/.unfinished", json.encode(access("t", 0, 90)))
  io.rename("tokens/.unfinished", "tokens/a.json", durable: false)

  found = open_family().contents
  Disk.restart(0)
  expect found == ending_at([90, 60, 30]).held and open_family().contents == found
}

test "whichever writes fail, the files stay whole and in order, and then catch up" {
  var files = open_family()
  files.publish(ending_at([50, 50, 50]), 0s)
  always(is_disk_in_order, () => simulate(() => {
    for expiry in [90, 20, 50] { files.publish(ending_at([expiry, expiry, expiry]), 0s) }
  }))

  files.publish(ending_at([50, 50, 50]), 0s)
  expect files.problems.is_empty() and open_family().contents == ending_at([50, 50, 50]).held
}

test "whichever writes fail after a parent's file is lost, the files get back in order" {
  var earlier = open_family()
  earlier.publish(ending_at([50, 50, 50]), 0s)
  io.remove("tokens/a.json")

  var files = open_family()
  var tokens = Tokens.new([none, 0, 1], files.contents)
  simulate(() => files.publish(tokens, 0s))
  tokens.put(0, access("new", 0, 20))
  files.publish(tokens, 0s)
  Disk.restart(0)
  expect files.problems.is_empty() and is_disk_in_order() and io.exists("tokens/c.json")
}

type Loss = a | b | c | folder

// What's deleted, and then the tokens' new expiries, if they change.
data Upset { losses: List<Loss>, expiries: [u8; 3]? }

test "whatever was deleted, one round leaves the files as they should be" (upsets: List<Upset>) {
  var files = open_family(), wanted = ending_at([50, 50, 50])
  files.publish(wanted, 0s)
  for upset in upsets.first_items(5) {
    for loss in upset.losses {
      if loss is :folder { io.remove_tree("tokens") } else { io.remove("tokens/{loss.name}.json") }
    }

    if upset.expiries is some(expiries) { wanted = ending_at(expiries.map(expiry => Int(expiry))) }
    files.note_deletions()
    files.publish(wanted, 0s)
    expect files.problems.is_empty() and open_family().contents == wanted.held
  }
}

type Harm = untouched | deleted | cut_short

// What happens to each file while the keeper is stopped, and then the renewals that it gets to do.
data Run { harms: [Harm; 3], renewals: List<(Generation, u8)> }
type Generation = Int where 0 <= it < 3
type Runs = List<Run> where it.size <= 5

const file_names: [Str] = ["a", "b", "c"]

test "whatever happens to the others, a file keeps its group and mode until it's deleted" (
  runs: Runs,
) {
  var first = open_family(), shared = Set.of([0, 1, 2])
  first.publish(recent_tokens(), 0s)
  for name in file_names {
    file_details.chown("tokens/{name}.json", none, 77)
    file_details.chmod("tokens/{name}.json", 0o640)
  }

  for run in runs {
    for index, harm in run.harms {
      file: Path = "tokens/{file_names[index]}.json"
      if harm is :deleted {
        io.remove(file)
        shared.swap_remove(index)
      } else if harm is :cut_short and io.exists(file) {
        io.save(file, io.read(file).first_items(10))
      }
    }

    var files = open_family()
    var tokens = Tokens.new([none, 0, 1], files.contents)
    files.publish(tokens, 0s)
    for (account, life) in run.renewals.first_items(3) {
      tokens.put(account, access("new", 1, 2 + Int(life)))
      files.publish(tokens, 0s)
    }

    expect files.problems.is_empty() and open_family().contents == tokens.held
    for index, name in file_names {
      found = file_details.metadata("tokens/{name}.json", false)
      expect (found?.mode == 0o640 and found?.group == 77) == shared.has(index)
    }
  }
}
