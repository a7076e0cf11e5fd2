MHz,dBuV
30,8
122,12
240,10
420,11.5
600,5
