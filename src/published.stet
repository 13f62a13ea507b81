// What the keeper may tell others.
import ./tokens { Tokens }

// These lag behind the keeper's own tokens until their replacements have been saved.
pub data Published {
  tokens: Tokens,
  // How many times each account had been renewed by then.
  successes: List<Int>,
  vault_problem: Text? = none,
  file_problems: Map<Int, Text> = Map(),
}

pub fn Published.covers(self, account_count: Size) -> Bool {
  @tokens.held.size == account_count and @successes.size == account_count
}
