// The team's config file, which says what the fields hold and what each reviewer may see.
import json { Json }
import ./known { fold }

pub type Kind = account | address | path | text
pub Kind is Json

pub type Action = keep | drop | replace

// What to do with each field, by its name.
pub type Policy = Map<Text, Action>

pub data Config is Json {
  fields: Map<Text, Kind>,
  reviewers: Map<Text, Policy>,
  names: List<Text> = [],             // These are hidden in text before any field has had them.
  ordinary_words: Set<Text> = Set(),  // These are shown in text even if they're names too.
  domains: List<Text> = [],           // Hosts and email addresses under these are internal.
  backlog_bytes: Size = 64 << 20,
}

// Returns the config with its ordinary words as a search compares them.
pub fn Config.folded(take self) -> Config {
  Config { ..self, ordinary_words: Set.of(@ordinary_words.map(word => fold(word))) }
}

// Returns a field that some policy replaces, though nothing says what it holds.
pub fn Config.undeclared_field(self) -> Text? {
  for _, policy in @reviewers {
    for field, action in policy {
      if action is :replace and not @fields.has(field) { return field }
    }
  }

  none
}
