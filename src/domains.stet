// The team's internal domains. One stays listed for good, since stand-ins depend on it.
import server/store

pub type Domains {
  listed: Set<Text> = Set(),  // in small letters
}

pub Domains is store.Tables

pub fn Domains.new() -> Domains { Domains {} }

pub fn Domains.list(edit self, domains: [Text]) {
  for domain in domains { @listed.add(domain.lower_ascii()) }
}

pub fn Domains.size(self) -> Size { @listed.size }

// The store checks this of every change.
pub fn Domains.only_grew_from(self, before: Domains) -> Bool { @listed.has_all(before.listed) }

const label_bytes = ascii_set_where(c => c is 'a'..='z' | 'A'..='Z' | '0'..='9' | '-' | '_')

fn has_only_labels(text: Str) -> Bool {
  text.split('.').all(label => label != "" and label.skip(0, label_bytes) == label.size)
}

// Its last label isn't a number, so that no address is taken for a host.
pub fn is_domain(text: Str) -> Bool {
  last_label = text.cut_last('.').1 else text
  has_only_labels(text) and not last_label.bytes.all(byte => byte.is_digit())
}
