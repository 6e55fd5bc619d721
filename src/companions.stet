// The checksums and markers that senders put beside a billing file, such as a.cdr.md5.
import ./billing
import ./exchange

// Returns the name of the billing file that a file of this name is a companion of. If several fit,
// as for a.cdr.2.cdr.ok, it's the longest, so that a file that's kept never loses its own.
pub fn owner_of(name: Str) -> Str? {
  // These have records of their own, which may still be within their retention period.
  if billing.is_billing_name(name) or name.ends_with(exchange.rescued_suffix) { return none }

  for dot in reverse 0..name.size - 1 {
    if name[dot] == '.' and billing.is_billing_name(name[..dot]) { return name[..dot] }
  }

  none
}
