// What one reviewer sees of a record.
import ./policies { Policy }
import ./records { Field, Record }

pub fn view(record: Record, policy: Policy) -> Record {
  // A reviewer gets only the fields that its policy lets through.
  claim every field in result.fields { policy.get(field.name) is some(:keep) }

  Record { fields: record.fields.filter_map(field => view_field(field, policy)) }
}

fn view_field(field: Field, policy: Policy) -> Field? {
  match policy.get(field.name) {
    some(:keep) => field
    some(:drop) | none => none
  }
}
