// The team's config file, which says what the fields hold and what each reviewer may see.
import json { Json }

pub type Kind = account | address | path
pub type Action = keep | drop | replace

// What to do with each field, by its name.
pub type Policy = Map<Text, Action>

pub data Config is Json { fields: Map<Text, Kind>, reviewers: Map<Text, Policy> }

// Returns a field that some policy replaces, though nothing says what it holds.
pub fn Config.undeclared_field(self) -> Text? {
  for _, policy in @reviewers {
    for field, action in policy {
      if action is :replace and not @fields.has(field) { return field }
    }
  }

  none
}
