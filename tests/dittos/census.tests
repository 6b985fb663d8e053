// The form and the rows that the tests of dittos share.

import transcriptions { Comparison, Field, compare }
import ../../core/samples { copies }

pub fn census_form() -> List<Field> {
  [
    Field { name: "house", is_key: true, dittos: ["do"] },
    Field { name: "line", is_key: true },
    Field { name: "name", ignores: [:punctuation], dittos: ["do", "\""], marks: ["?"] },
    Field { name: "sex", allows: ["m", "f"], dittos: ["do"] },
  ]
}

pub fn census(texts: [Str]) -> Comparison { compare(census_form(), copies(texts)) }

pub const with_dittos = "1,1,Ames,m do,2,do,f do,3,\",do"
pub const written_out = "1,1,Ames,m 1,2,Ames,f 1,3,Ames,f"
pub const two_ames = "1,1,Ames,m do,2,do,f"
