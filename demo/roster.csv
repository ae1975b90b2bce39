team,number,name
HAW,0,Theo Bell
HAW,3,Luka Marić
HAW,11,Andre Whitfield
HAW,23,Jordan Okafor
HAW,34,Nils Østergaard
HAW,5,Kenji Morita
HAW,33,Sam Johnson
HAW,42,Rafael Peña
OWL,00,Devin Brown
OWL,7,Dante Hawkins
OWL,13,Ibrahima Diallo
OWL,23,Mike Jones
OWL,50,Sean O'Neal
OWL,2,Tyrese Johnston
OWL,21,Mateo Álvarez-Reyes
OWL,32,Ben Okoro
