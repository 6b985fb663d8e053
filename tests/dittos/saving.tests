// Ids and snapshots of rows with dittos, which have to stay as programs have saved them.

import json
import ../../core/samples { row }
import ./census { census }

test "a ditto's value is in its question's id and its row's snapshot" {
  comparison = census([`1,1,Ames,m do,2,",f`, "1,1,Ames,m 1,2,Bell,f"])
  expect comparison.questions().map(each => each.id) == ["q42b2e4eb8cf7f148"]
  expect json.encode(comparison.snapshot(row("ann", 2)))
    == `{"row":{"copy_name":"ann","index":1},"cells":["do","2","\"","f"],"ditto_values":["1","Ames"]}`
}

test "a ditto with nothing above it has no value in its row's snapshot" {
  comparison = census([`1,1,do,m do,2,",f`, "1,1,Ames,m 1,2,Bell,f"])
  expect json.encode(comparison.snapshot(row("ann", 1)))
    == `{"row":{"copy_name":"ann","index":0},"cells":["1","1","do","m"]}`
}
