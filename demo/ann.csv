101,Ames,Ada,34,nurse,Leeds
102,Bell,Thomas,15,cook,York
103,Cole,Mary,27,weaver,Bath
103,Cole,Mary,27,weaver,Bath
104,Dunn,,John,68,farmer
105,O'Neil,Rose,09,scholar,Derby
106,Frost,Edith,45,clerk,Ely
