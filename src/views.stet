// What one reviewer sees of a record.
import ./disguises { Disguise }
import ./names { Names }
import ./policies { Config, Policy }
import ./records { Field, Record }

pub data Viewer { policy: Policy, disguise: Disguise }

// Fails with `Unnumbered` if a name that has to be replaced has no number yet.
pub fn view(record: Record, viewer: Viewer, names: Names, config: Config) -> Record {
  // A reviewer gets only the fields that its policy keeps or replaces.
  claim if succeeds {
    every field in result.fields { viewer.policy.get(field.name) is some(:keep | :replace) }
  }

  // A field that's kept arrives as it was published.
  claim if succeeds {
    every field in record.fields {
      if viewer.policy.get(field.name) is some(:keep) { result.fields.has(field) }
    }
  }

  // It gets each of those once and in order, with a stand-in for each text in one that's replaced.
  claim if succeeds { is_view(result, record, viewer, names, config) }

  // Only a field that's replaced can hold a record up, and only until its names are learned.
  claim succeeds == every field in record.fields {
    if viewer.policy.get(field.name) is some(:replace) { names.can_replace(field, config) }
  }

  Record { fields: record.fields.filter_map(field => view_field(field, viewer, names, config)) }
}

fn view_field(field: Field, viewer: Viewer, names: Names, config: Config) -> Field? {
  match viewer.policy.get(field.name) {
    some(:keep) => field
    some(:replace) => replaced(field, viewer.disguise, names, config)
    some(:drop) | none => none
  }
}

fn replaced(field: Field, disguise: Disguise, names: Names, config: Config) -> Field {
  claim if succeeds { is_replaced(result, field, disguise, names, config) }
  claim succeeds == names.can_replace(field, config)

  kind = config.fields.get(field.name) else panic("main checks that replaced fields are declared")
  value = field.value.map_texts(
    text => disguise.stand_in(names.split(kind, text, config), names.numbering)
  )
  Field { name: field.name, value }
}

// ## The rules

spec fn shown_fields(record: Record, policy: Policy) -> [Field] {
  record.fields.filter(field => policy.get(field.name) is some(:keep | :replace))
}

// `seen` is exactly what the viewer should get of the record.
pub spec fn is_view(
  seen: Record,
  record: Record,
  viewer: Viewer,
  names: Names,
  config: Config,
) -> Bool {
  shown = shown_fields(record, viewer.policy)
  seen.fields.size == shown.size and every i, field in shown {
    if viewer.policy.get(field.name) is some(:keep) {
      seen.fields[i] == field
    } else {
      is_replaced(seen.fields[i], field, viewer.disguise, names, config)
    }
  }
}

spec fn is_replaced(
  seen: Field,
  field: Field,
  disguise: Disguise,
  names: Names,
  config: Config,
) -> Bool {
  kind = config.fields.get(field.name) else return false
  seen.name == field.name
    and (seen.value is :list(_)) == (field.value is :list(_))
    and seen.value.scalars().size == field.value.scalars().size
    and every i, scalar in field.value.scalars() {
      match scalar {
        :text(text) | :number(text) => seen.value.scalars()[i] is :text(sent)
          and disguise.stand_in(names.split(kind, text, config), names.numbering) returns expected
          and sent == expected
        :bool(_) | :null => seen.value.scalars()[i] == scalar
      }
    }
}

// With the same names known, the fields that a policy drops make no difference to a view, or to how
// it fails. Nothing calls this: it's here to be proved.
pub fn ignores_dropped_fields(
  a: Record,
  b: Record,
  viewer: Viewer,
  names: Names,
  config: Config,
) -> ProofOnly<Bool> fails nothing {
  claim result

  outcome_a = outcome(() => view(a, viewer, names, config))
  outcome_b = outcome(() => view(b, viewer, names, config))
  proof_only(
    shown_fields(a, viewer.policy) != shown_fields(b, viewer.policy)
      or identical(outcome_a, outcome_b)
  )
}

type Outcome<E> = seen(Record) | refused(E)

fn outcome<E>(make_view: fn() -> Record fails E) -> Outcome<E> {
  :seen(make_view() catch failure { return :refused(failure) })
}
