// What one reviewer sees of a record.
import ./disguises { Disguise }
import ./names { Names }
import ./policies { Config, Policy }
import ./records { Field, Record }

pub data Viewer { policy: Policy, disguise: Disguise }

// Fails with `Unnumbered` if a name that has to be replaced has no number yet.
pub fn view(record: Record, viewer: Viewer, names: Names, config: Config) -> Record {
  // A reviewer gets only the fields that its policy keeps or replaces.
  claim if succeeds {
    every field in result.fields { viewer.policy.get(field.name) is some(:keep | :replace) }
  }

  // A field that's kept arrives as it was published.
  claim if succeeds {
    every field in record.fields {
      if viewer.policy.get(field.name) is some(:keep) { result.fields.has(field) }
    }
  }

  // Only a field that's replaced can hold a record up.
  claim if fails {
    any field in record.fields { viewer.policy.get(field.name) is some(:replace) }
  }

  Record { fields: record.fields.filter_map(field => view_field(field, viewer, names, config)) }
}

fn view_field(field: Field, viewer: Viewer, names: Names, config: Config) -> Field? {
  match viewer.policy.get(field.name) {
    some(:keep) => field
    some(:replace) => replaced(field, viewer.disguise, names, config)
    some(:drop) | none => none
  }
}

fn replaced(field: Field, disguise: Disguise, names: Names, config: Config) -> Field {
  kind = config.fields.get(field.name) else panic("main checks that replaced fields are declared")
  value = field.value.map_texts(
    text => disguise.stand_in(names.split(kind, text, config), names.numbering)
  )
  Field { name: field.name, value }
}
