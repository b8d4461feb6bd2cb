// The forms of a passphrase that are masked: itself, and perhaps its *bare* form, which is what's
// left of it without its spaces, tabs and ASCII punctuation.
import ./redactor { is_blank }

// A shorter bare form would too often be found in ordinary output.
const min_bare_bytes = 8

pub fn forms_of(secrets: [List<u8>]) -> List<List<u8>> {
  var forms = copy secrets
  for secret in secrets {
    bare = secret.filter(byte => byte.is_letter() or byte.is_digit() or byte >= 0x80)

    // Spaces and tabs are ignored anyway, so those alone don't call for a second search.
    if bare.size >= min_bare_bytes and bare != secret.filter(byte => not is_blank(byte)) {
      forms.push(bare)
    }
  }

  forms
}
