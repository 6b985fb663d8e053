101,AMES,ADA,34,nurse,Leeds
102,Bell,Thomas,51,cook,York
130,Cole,Mary,27,weaver,Bath
104,Dunn,John,68,farmer,Hull
105,O'Neil,Rose,9,scholar,Derby
