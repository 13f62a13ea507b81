// The file that keeps the vault.
part of vault

// Earlier releases read and write this form, which spreads each stack over three maps.
data SavedVault {
  credentials: Map<Text, Credential> = Map(),
  origins: Map<Text, Text> = Map(),
  earlier: Map<Text, Earlier> = Map(),
  sign_ins: Set<Text> = Set(),
  checked_out: Map<Text, List<Text>> = Map(),
}

SavedVault is Json { is_saved = true }

data Earlier { fallbacks: List<Fallback> = [] }

Earlier is Json {
  version = 2
  fn upgrade(take old: Fallback) -> Earlier { Earlier { fallbacks: [old] } }
}

// The file has a withdrawn place as a missing credential.
data Fallback { credential: Credential, origin: Text }

Fallback is Json

fn Fallback.of(place: Place) -> Fallback {
  credential: Credential = if place.slot is :held(token) {
    :held(token)
  } else {
    :missing(:unconfirmed)
  }

  Fallback { credential, origin: place.origin }
}

fn Fallback.place(self) -> Place {
  Place {
    slot: if @credential is :held(token) { :held(token) } else { :withdrawn },
    origin: @origin,
  }
}

fn SavedVault.of(vault: Vault) -> SavedVault {
  // The file has all that the vault does, and no other token.
  claim every name: Text { result.stack(name) == vault.stack(name) }
  claim result.sign_ins == vault.sign_ins and result.checked_out == vault.checked_out

  var saved = SavedVault { sign_ins: vault.sign_ins, checked_out: vault.checked_out }
  for name, stack in vault.stacks {
    Top { credential, origin } = stack.top
    if origin is some(known) { saved.origins[name] = known }

    // An account that nobody has signed in to is only listed once.
    if credential is not :missing(:never_signed_in) or origin is none {
      saved.credentials[name] = credential
    }

    if stack.is_on_trial() {
      saved.earlier[name] = Earlier { fallbacks: stack.earlier.map(place => Fallback.of(place)) }
    }
  }

  saved
}

fn SavedVault.stack(self, name: Str) -> Stack {
  credential = @credentials.get(name) else :missing(:never_signed_in)
  earlier = @earlier.get(name)?.fallbacks.map(fallback => fallback.place()) else []
  Stack { top: Top { credential, origin: @origins.get(name) }, earlier }
}

fn SavedVault.vault(self) -> Vault {
  claim every name: Text { result.stack(name) == @stack(name) }
  claim result.sign_ins == @sign_ins and result.checked_out == @checked_out

  var stacks = Map<Text, Stack>()
  for name in @credentials.keys() + @origins.keys() + @earlier.keys() {
    stacks[name] = @stack(name)
  }

  Vault { stacks, sign_ins: @sign_ins, checked_out: @checked_out }
}

fn encode(vault: Vault) -> Text { json.encode(SavedVault.of(vault)) }
fn decode(saved: [u8]) -> Vault { json.decode_saved<SavedVault>(saved).vault() }

// A damaged file is an error, since carrying on would overwrite the tokens that are left in it.
pub fn load(file: Path) -> Vault {
  saved = io.read(file) catch io.Error { reason: :missing, .. } { return Vault.empty() }
  decode(saved) catch _ {
    fail error.other("{file.display()} is damaged, or was written by a newer version")
  }
}

// `saved` is what the file is known to hold. A failed save may or may not have changed it.
pub type VaultFile { path: Path, saved: Vault? = none }

pub fn VaultFile.at(take path: Path) -> VaultFile { VaultFile { path } }

// This takes the vault, so that remembering what was saved needs no copy.
pub fn VaultFile.save(edit self, take vault: Vault) {
  claim if succeeds {
    @saved == old vault and (old @saved == old vault or io.save_private returned _)
  }

  claim if fails { @saved is none }
  claim before io.save_private(_, written) {
    written == json.encode(SavedVault.of(old vault)).bytes
  }

  if @saved == vault { return }
  @saved = none
  io.save_private(@path, encode(vault))
  @saved = vault
}
