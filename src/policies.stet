// The team's config file, which says what each reviewer may see.
import json { Json }

pub type Action = keep | drop

// What to do with each field, by its name.
pub type Policy = Map<Text, Action>

pub data Config is Json { reviewers: Map<Text, Policy> }
