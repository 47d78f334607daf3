// How the names of areas and species are compared.
import unicode

// Names that read the same have one key. Case and the spaces at either end are ignored, and any
// other run of spaces counts as one. Macrons still count.
pub fn name_key(name: Str) -> Text { unicode.words(unicode.name_key(name)).join(" ") }
