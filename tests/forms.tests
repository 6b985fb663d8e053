// Short ways for tests to compare copies that are written as text.

import transcriptions { Comparison, compare }
import ../core/samples { copies, form }

pub fn compared(heading: Str, texts: [Str]) -> Comparison { compare(form(heading), copies(texts)) }

pub fn census(texts: [Str]) -> Comparison { compared("id*,name,age,town", texts) }
